// Which wrappers are running. Each holds a lock on a file of its own, which the kernel releases
// however the wrapper ends.
import error
import io
import ./layout { lock_name, path_in_wrappers }
import ./plan { Name }

// The right to act as one copy, which only one process has at a time.
//
// All that the holder adds to a run begins as a draft in `folder`, which is kept open. Once that
// has been removed with its run, nothing can be drafted, even if a new run has one of that name.
pub type CopyLock { pub readonly name: Name, pub readonly folder: io.Folder, _file: io.File }

// `folder` is the one that a run keeps for its wrappers.
pub fn acquire(take folder: io.Folder, name: Name) -> CopyLock {
  // A sync could wait behind the others' large votes, and until it's locked this copy seems dead.
  file = folder.open_to_write(lock_name(name), durable: false)
  match Disk.lock(file.handle, 0, 1, :exclusive) {
    :done => CopyLock { name, folder, _file: file }
    :failed(:busy) => fail error.other("a wrapper for {name} is already running")
    :failed(reason) => fail file.error(reason)
  }
}

// This only asks, and takes no lock, so it can't keep a wrapper from starting.
pub fn is_running(run: io.Folder, name: Name) -> Bool {
  file = run.open(path_in_wrappers(lock_name(name))) catch io.Error { reason: :missing, .. } {
    return false
  }

  match Disk.is_locked(file.handle, 0, 1) {
    :locked => true
    :unlocked => false
    :failed(reason) => fail file.error(reason)
  }
}
