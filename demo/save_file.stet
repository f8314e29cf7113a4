// The file that a run saves its job in, which no other run gets until this one ends.

import codec
import file_details
import io
import sha256
import system

// A run that couldn't lock its file may read it, but never changes it.
pub type SaveFile { path: Path, access: Access }

type Access = locked(Lock) | unlocked(io.Error)

// The save is reached through its open folder, since its path may come to lead to another run's.
type Lock { folder: io.Folder, name: Text, _held: io.File }

pub data InUse {}

InUse is Shown {
  fn text(self) -> Text { "the file is in use by another run" }
}

// Has the file until the result is dropped or the process ends. A symbolic link stands for the file
// that it leads to now, which needn't exist.
pub fn SaveFile.new(path: Path) -> SaveFile fails InUse {
  access = Access.locked(Lock(file_details.resolve_link(path))) catch error {
    if error.reason is :busy { fail InUse {} }
    :unlocked(error)
  }

  SaveFile { path, access }
}

// Returns none if there's no save.
pub fn SaveFile.read(self) -> List<u8>? {
  match @access {
    :locked(lock) => if lock.folder.exists(lock.name) { lock.folder.read(lock.name) } else { none }
    :unlocked(_) => if is_present(@path) { io.read(@path) } else { none }
  }
}

pub fn SaveFile.write(self, save: [u8]) {
  match @access {
    :locked(lock) => lock.folder.save(lock.name, save)
    :unlocked(error) => fail error
  }
}

pub fn SaveFile.remove(self) {
  match @access {
    :locked(lock) => lock.folder.remove(lock.name)
    :unlocked(error) => if is_present(@path) { fail error }
  }
}

// Whether anything has this path, other than a link that leads nowhere.
fn is_present(path: Path) -> Bool {
  io.exists(path) and (io.stat(path) is not none or io.stat_no_follow(path)?.kind != :link)
}

const lock_suffix = ".demo-lock"

// Saving puts a new file at the save's name, so the lock is on a file beside it. That's never
// removed, or two runs could each lock a different one.
fn Lock.new(path: Path) -> Lock fails io.Error {
  if path.display().ends_with("/") { fail io.error(path, :invalid) }
  name = system.decode_file_name(path.name()?.bytes else fail io.error(path, :is_folder))
  if name.ends_with(lock_suffix) { fail io.error(path, :invalid) }

  folder = io.Folder.open_to_edit(path.parent() else ".") catch error {
    fail io.error(path, error.reason)
  }

  // A colleague's lock file may be read-only, and can still be locked.
  held = folder.open_to_write(lock_name(name)) catch error {
    folder.open(lock_name(name)) catch _ { fail error }
  }

  held.lock(wait: 0s)
  Lock { folder, name, _held: held }
}

// Most disks allow 255 bytes in a name.
fn lock_name(name: Str) -> Text {
  short: Text = if name.size <= 200 { name } else { codec.hex(sha256.sha256(name)) }
  ".{short}{lock_suffix}"
}
