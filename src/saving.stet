// Saves the two pictures as a pair.
import file_changes { PendingFile, SaveOptions }
import io
import unix { FileControl }

// Both new pictures are written before an old one is touched, so a run that's refused changes
// nothing. A draft mustn't end up beside another run's cloth. So runs take turns, and the old cloth
// goes first, in case this run is cut short.
pub fn save(path: Path, draft: Str, cloth: Str) {
  io.make_folders(path)
  _lock = io.lock("{path}/")
  folder = io.Folder.open_to_edit(path)
  for name in ["draft.svg", "cloth.svg"] { check_replaceable(folder, name) }

  with_new_picture(folder, "draft.svg", draft, new_draft => {
    with_new_picture(folder, "cloth.svg", cloth, new_cloth => {
      folder.remove("cloth.svg")
      new_draft.commit()
      new_cloth.commit()
    })
  })
}

// Fails unless the name is free, or is a plain file that this user may write. A save would refuse
// the others too, but for a link or a protected folder it would print more than the error.
fn check_replaceable(folder: io.Folder, name: Str) {
  if folder.stat(name)?.kind == :link { fail folder.error(name, :link) }

  // Stet marks this call as experimental, so a later release may change it. With `tests`, it checks
  // whatever has the name, as well as the folder.
  if FileControl.check_write_access_in(folder.handle, name, tests: true) is :failed(reason) {
    fail folder.error(name, reason)
  }
}

// Writes a picture to a hidden file with the old one's permissions. It's dropped unless `finish`
// commits it.
fn with_new_picture(
  folder: io.Folder,
  name: Str,
  picture: Str,
  finish: fn(PendingFile) fails io.Error,
) {
  options = SaveOptions { mode: 0o666, overwrite: :writable }
  file_changes.with_uncommitted_file_in(folder, name, options, pending => {
    if Disk.write_at(pending.file, 0, picture) is :failed(reason) {
      fail folder.error(name, reason)
    }

    finish(pending)
  })
}
