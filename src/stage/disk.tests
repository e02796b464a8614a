// What other processes, and the disk itself, can do to the daemon's folder.
import io
import system
import tasks
import server/scenarios { main_host, set_disk_fault }
import ./machine { wait_until }

pub table Part  | path: Str {
  folder        | "station"
  daemon_lock   | "station/daemon.lock"
  transmit_lock | "station/transmit.lock"
  stop_lock     | "station/stop.lock"
}

pub fn change_files(change: fn() fails io.Error) {
  main_host().run_function(() => change() catch e { panic("{e}") })
}

// Holds a lock as another process would. Only the stop command's helpers share theirs.
pub fn hold_lock(locked: Part, time: Duration) {
  change_files(() => {
    _lock = io.lock(system.any_path(locked.path), shared: locked is :stop_lock)
    _ = tasks.sleep(time)
  })
}

pub fn stall_disk(until: Duration) {
  set_disk_fault(:stalled("station"))
  wait_until(until)
  set_disk_fault(:ok)
}
