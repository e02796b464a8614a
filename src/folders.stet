// The daemon's folder. Its locks only keep out another daemon while their names still lead to the
// files that this one has open.
import cores
import io
import tasks

const daemon_lock_name = "daemon.lock"
const transmit_lock_name = "transmit.lock"
const stop_lock_name = "stop.lock"
const check_interval = 100ms

pub type Folder {
  pub readonly path: Path,
  pub readonly files: io.Folder,
  daemon_lock: io.File,
  pub readonly transmit_lock: io.File,  // Transmit commands inherit this.
  stop_lock: io.File,                   // Each try of the stop command opens and locks this afresh.
}

pub fn stop_lock_in(path: Path) -> Path { "{path}/{stop_lock_name}" }

// Takes the daemon's lock, and returns whether the transmit lock could be taken too.
pub fn lock(path: Path) -> (Folder, Bool) {
  // If the folder is there, a crash may have left the transmitter on, so don't wait for a sync.
  io.make_private_folders(path, durable: not io.exists(path))
  files = io.Folder.open_to_edit(path)
  daemon_lock = open_lock(files, daemon_lock_name)
  daemon_lock.lock(0s)
  transmit_lock = open_lock(files, transmit_lock_name)
  stop_lock = open_lock(files, stop_lock_name)
  folder = Folder { path, files, daemon_lock, transmit_lock, stop_lock }
  folder.transmit_lock.lock(0s) catch io.Error { reason: :busy, .. } { return (folder, false) }
  (folder, true)
}

fn open_lock(files: io.Folder, name: Str) -> io.File {
  files.open_to_write(name, mode: 0o600, durable: false)
}

// Whether the folder, or a lock file in it, has been removed or replaced.
pub fn Folder.is_lost(self) -> Bool {
  // A turn may be on the air, and a disk that has hung mustn't hold up its stop.
  not cores.without_blocking(() => {
    io.stat(@path) is some(found)
      and found.is_same_file(@files.stat() else return false)
      and @has(daemon_lock_name, @daemon_lock)
      and @has(transmit_lock_name, @transmit_lock)
      and @has(stop_lock_name, @stop_lock)
  })
}

// Returns false if it's canceled first. A disk that fails to answer isn't a loss.
pub fn Folder.wait_until_lost(self) -> Bool {
  while tasks.sleep(check_interval) is :woke {
    is_lost = @is_lost() catch _ { continue }
    if is_lost {
      Log.line("exiting, because {@path.display()} or a lock file in it was removed or replaced")
      return true
    }
  }

  false
}

pub data GivenUp {}

GivenUp is Shown {
  fn text(self) -> LogLine { "the locks are gone, so another daemon may have the folder" }
}

// Call this before changing the folder, and hold the result meanwhile. Another daemon needs
// daemon.lock and transmit.lock to get ready, and this to save, so none of its saves is
// overwritten.
pub fn Folder.lock_for_saving(self) -> io.Lock {
  lock = @files.lock()
  if not (@has(daemon_lock_name, @daemon_lock) or @has(transmit_lock_name, @transmit_lock)) {
    fail GivenUp {}
  }

  lock
}

fn Folder.has(self, name: Str, file: io.File) -> Bool {
  @files.stat(name) is some(found) and found.is_same_file(file.stat())
}
