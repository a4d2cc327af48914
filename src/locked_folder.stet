// A folder that's locked for as long as it's open.
//
// The claims in main.stet allow no other way to open a folder, and the lock can't be taken out of
// this record. So any code that has the folder at hand is holding its lock.
import io

pub type LockedFolder { pub readonly folder: io.Folder, lock: io.Lock }

// The path no longer leads to the folder that was opened by it.
pub data Replaced { folder: Text }

pub Replaced is Shown {
  fn text(self) -> LogLine { "{@folder} was moved or replaced while this command waited" }
}

// Just one lock was taken, on this same folder.
spec fn LockedFolder.is_locked(self, shared: Bool) -> Bool {
  io.Folder.lock.calls.size == 1 and any io.Folder.lock(held, _, is_shared) returned lock {
    held == @folder and is_shared == shared and lock == @lock
  }
}

// Waits for any run that's changing the folder, and lets other readers in.
pub fn LockedFolder.to_read(path: Path) -> LockedFolder {
  claim if succeeds { result.is_locked(shared: true) }

  locked(io.Folder.open_to_read(path), shared: true)
}

// Waits for every other run, and lets none in. Fails if the path leads elsewhere by then.
pub fn LockedFolder.to_edit(path: Path) -> LockedFolder {
  claim if succeeds { result.is_locked(shared: false) }

  locked_for_change(io.Folder.open_to_edit(path), path)
}

// Like `to_edit`, but makes the folder if it's missing.
pub fn LockedFolder.to_create(path: Path) -> LockedFolder {
  claim if succeeds { result.is_locked(shared: false) }

  locked_for_change(io.Folder.open_or_create(path), path)
}

// An open folder follows a rename, so a change could land where the next command won't look.
fn locked_for_change(take folder: io.Folder, path: Path) -> LockedFolder {
  claim if succeeds { result.is_locked(shared: false) }

  held = locked(folder, shared: false)
  is_in_place = io.stat(path) is some(named)
    and held.folder.stat() is some(opened)
    and named.is_same_file(opened)
  if not is_in_place { fail Replaced { folder: held.folder.name } }
  held
}

fn locked(take folder: io.Folder, shared: Bool) -> LockedFolder {
  claim if succeeds { result.is_locked(shared) }

  lock = folder.lock(shared: shared)
  LockedFolder { folder, lock }
}
