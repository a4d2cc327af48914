// A folder that's locked for as long as it's open.
//
// The claims in main.stet allow no other way to open a folder, and the lock can't be taken out of
// this record. So any code that has the folder at hand is holding its lock.
import io

pub type LockedFolder { pub readonly folder: io.Folder, lock: io.Lock }

// Just one lock was taken, on this same folder.
spec fn LockedFolder.is_locked(self, shared: Bool) -> Bool {
  io.Folder.lock.calls.size == 1 and any io.Folder.lock(held, _, is_shared) returned lock {
    held == @folder and is_shared == shared and lock == @lock
  }
}

// Waits for any run that's changing the folder, and lets other readers in.
pub fn LockedFolder.to_read(path: Path) -> LockedFolder {
  claim if succeeds { result.is_locked(shared: true) }

  locked(io.Folder.open_to_read(path), shared: true)
}

// Waits for every other run, and lets none in.
pub fn LockedFolder.to_edit(path: Path) -> LockedFolder {
  claim if succeeds { result.is_locked(shared: false) }

  locked(io.Folder.open_to_edit(path), shared: false)
}

// Like `to_edit`, but makes the folder if it's missing.
pub fn LockedFolder.to_create(path: Path) -> LockedFolder {
  claim if succeeds { result.is_locked(shared: false) }

  locked(io.Folder.open_or_create(path), shared: false)
}

fn locked(take folder: io.Folder, shared: Bool) -> LockedFolder {
  claim if succeeds { result.is_locked(shared) }

  lock = folder.lock(shared: shared)
  LockedFolder { folder, lock }
}
