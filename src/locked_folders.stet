// A folder that only this board may write in. Two boards on one would call and pay the same crew.
import io

pub type LockedFolder { name: Path, lock: io.Lock, identity: io.Stat }

// Makes the folder if it's missing. Fails with :busy if another board has it.
pub fn LockedFolder.open(name: Path) -> LockedFolder {
  folder = io.Folder.open_or_create(name)
  identity = folder.stat() else fail io.error(name, :missing)
  LockedFolder { name, lock: folder.lock(0s), identity }
}

// The lock stays with a folder that's moved away, and another board may then have the one that's in
// its place. So ask for the path at each use.
pub fn LockedFolder.path(self) -> Path {
  current = io.stat(@name) else fail io.error(@name, :missing)
  if not current.is_same_file(@identity) { fail io.error(@name, :changed) }
  @name
}
