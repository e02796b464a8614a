// The daemon's folder, and its four locks.
// - daemon.lock keeps out a second daemon.
// - transmit.lock is inherited by transmit commands, so it shows one that has outlived a crash.
// - stop.lock is inherited by stop commands, so it shows a helper of one that didn't succeed.
// - The folder itself is locked for each save.
// They only keep out another daemon while their names still lead to the files that this one has
// open.
import cores
import error
import exec { Exec }
import io
import net
import tasks

const daemon_lock_name = "daemon.lock"
const transmit_lock_name = "transmit.lock"
const stop_lock_name = "stop.lock"
const check_interval = 100ms

pub type Folder {
  pub readonly path: Path,
  pub readonly files: io.Folder,
  // Whether the last run's transmit command still had its lock when this run took the folder.
  pub readonly had_leftovers: Bool,
  daemon_lock: io.File,
  transmit_lock: io.File,
  stop_file: io.File,  // This is never locked. It's open so that its loss can be noticed.
}

// Takes daemon.lock, or fails as busy. It takes transmit.lock too, unless there are leftovers.
pub fn take_folder(path: Path) -> Folder {
  // If the folder is there, a crash may have left the transmitter on, so don't wait for a sync.
  io.make_private_folders(path, durable: not io.exists(path))
  files = io.Folder.open_to_edit(path)
  daemon_lock = open_lock(files, daemon_lock_name)
  daemon_lock.lock(0s)
  transmit_lock = open_lock(files, transmit_lock_name)
  stop_file = open_lock(files, stop_lock_name)
  had_leftovers = not try_lock(transmit_lock)
  Folder { path, files, had_leftovers, daemon_lock, transmit_lock, stop_file }
}

fn open_lock(files: io.Folder, name: Str) -> io.File {
  files.open_to_write(name, mode: 0o600, durable: false)
}

// Returns false if another process has the lock.
fn try_lock(file: io.File) -> Bool {
  file.lock(0s) catch io.Error { reason: :busy, .. } { return false }
  true
}

// Takes transmit.lock, once the last run's transmit command has let go of it.
pub fn Folder.wait_for_leftovers(self) {
  Log.line("waiting for the last run's transmit command, which has {@transmit_lock.name} open")
  @transmit_lock.lock()
}

// Returns transmit.lock in the form that a command can inherit.
pub fn Folder.share_transmit_lock(self) -> net.Conn {
  :ok(inherited) = Exec.from_file(@transmit_lock.handle, 0)
    else fail error.other("the transmit lock can't be shared")
  inherited
}

// Whether the folder, or a lock file in it, has been removed or replaced.
pub fn Folder.is_lost(self) -> Bool {
  // A turn may be on the air, and a disk that has hung mustn't hold up its stop.
  not cores.without_blocking(() => {
    io.stat(@path) is some(found)
      and found.is_same_file(@files.stat() else return false)
      and @has(daemon_lock_name, @daemon_lock)
      and @has(transmit_lock_name, @transmit_lock)
      and @has(stop_lock_name, @stop_file)
  })
}

// Returns false if it's canceled first. A disk that fails to answer isn't a loss.
pub fn Folder.wait_until_lost(self) -> Bool {
  while tasks.sleep(check_interval) is :woke {
    is_lost = @is_lost() catch _ { continue }
    if is_lost {
      Log.line("exiting, because {@path.display()} or a lock file in it was removed or replaced")
      return true
    }
  }

  false
}

pub data GivenUp {}

GivenUp is Shown {
  fn text(self) -> LogLine { "the locks are gone, so another daemon may have the folder" }
}

// Call this before changing the folder, and hold the result meanwhile. Another daemon needs
// daemon.lock and transmit.lock to get ready, and this to save, so none of its saves is
// overwritten.
pub fn Folder.lock_for_saving(self) -> io.Lock {
  lock = @files.lock()
  if not (@has(daemon_lock_name, @daemon_lock) or @has(transmit_lock_name, @transmit_lock)) {
    fail GivenUp {}
  }

  lock
}

fn Folder.has(self, name: Str, file: io.File) -> Bool {
  @files.stat(name) is some(found) and found.is_same_file(file.stat())
}

// Each try of the stop command shares this with all that it starts. Only success unlocks it, so
// after a failure or a crash it lasts as long as any of those helpers. It's a path, because each
// try needs an open file of its own, and a stop is sent even if the folder couldn't be taken.
pub type StopLock { path: Path }

pub fn StopLock.new(folder: Path) -> StopLock { StopLock { path: "{folder}/{stop_lock_name}" } }

// Whether a helper of an earlier try is still running.
pub fn StopLock.is_held(self) -> Bool {
  claim if succeeds and not result { io.File.lock(_, _, false) returned _ }

  cores.without_blocking(() => not try_lock(@open()))
}

pub fn StopLock.log_if_held(self) {
  is_held = @is_held() catch _ { return }
  if is_held {
    Log.line("waiting for a helper of the stop command, which has {@path.display()} open")
  }
}

// Takes the lock for one try, alongside any helpers that have it.
pub fn StopLock.share(self) -> io.File {
  cores.without_blocking(() => {
    file = @open()
    file.lock(shared: true)
    file
  })
}

fn StopLock.open(self) -> io.File { io.open_to_write(@path, create: false) }
