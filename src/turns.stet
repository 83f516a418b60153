// Commands that change a shot take turns.
import io
import ./report

const quiet_wait = 2s

// Waits for the shot's lock, however long that takes. `name` is the shot as the user typed it.
pub fn wait(folder: io.Folder, name: Str) -> io.Lock {
  claim if succeeds { io.Folder.lock(shared: false) returned _ }

  if try_for(folder, quiet_wait) is some(lock) { return lock }
  report.warn("waiting for another command on {name} to finish")

  // Given `forever`, the library would tell the user to kill that command.
  loop {
    if try_for(folder, 1h) is some(lock) { return lock }
  }
}

fn try_for(folder: io.Folder, time: Duration) -> io.Lock? {
  folder.lock(wait: time) catch io.Error { reason: :busy, .. } { return none }
}
