// Saves a band's files in a folder, without overwriting the design or mixing files of two bands.
import io

pub data Output { name: Text, contents: Text }

fn Output.path_in(self, folder: Path) -> Path { "{folder}/{@name}" }
fn Output.draft_in(self, folder: Path) -> Path { "{folder}/.{@name}.draft" }

// The output of this name, or its draft, is the design itself.
pub data WouldOverwriteDesign { name: Text }

// A picture beside another band's chart would mislead the weaver. So this writes a draft of each
// file, then removes all the old files, and only then gives the drafts their names.
pub fn save(outputs: [Output], folder: Path, design: Path) {
  claim before io.stage(_, _, draft, _) { is_not_design(draft, design) }
  claim before io.remove(path, _) { is_not_design(path, design) }
  claim before io.rename(from, to, _) { is_not_design(from, design) and is_not_design(to, design) }

  // A new file is never put beside an old one.
  claim before io.rename(_, _, _) {
    every output in outputs { io.remove(output.path_in(folder)) returned _ }
  }

  claim never uses files except [
    io.is_same_file,
    io.make_folders,
    io.Folder.open_to_edit,
    io.Folder.lock,
    io.stage,
    io.remove,
    io.rename,
    io.open_to_write,
  ]

  check_none_is_design(outputs, folder, design)
  io.make_folders(folder)
  _lock = lock_if_possible(folder)
  write_drafts(outputs, folder) catch e {
    discard_drafts(outputs, folder)
    fail e
  }

  remove_old_files(outputs, folder)
  for output in outputs { io.rename(output.draft_in(folder), output.path_in(folder)) }
}

spec fn is_not_design(path: Path, design: Path) -> Bool {
  io.is_same_file(design, path) returned false
}

fn check_none_is_design(outputs: [Output], folder: Path, design: Path) {
  for at, output in outputs {
    invariant every checked in outputs[..at] {
      is_not_design(checked.path_in(folder), design)
        and is_not_design(checked.draft_in(folder), design)
    }

    if io.is_same_file(design, output.path_in(folder))
        or io.is_same_file(design, output.draft_in(folder)) {
      fail WouldOverwriteDesign { name: output.name }
    }
  }
}

// Waits for any other run that's saving in this folder. Returns none on a disk that has no locks.
//
// io.lock knows a folder's path by a slash at its end, and adding one to a path such as out/. makes
// it invalid. So this opens the folder as it was named, and locks that.
fn lock_if_possible(folder: Path) -> io.Lock? {
  io.Folder.open_to_edit(folder).lock() catch io.Error { reason: :unsupported, .. } { none }
}

fn write_drafts(outputs: [Output], folder: Path) {
  for output in outputs {
    io.remove(output.draft_in(folder))  // An interrupted run may have left one.
    io.stage(output.path_in(folder), output.contents, at: output.draft_in(folder))
    check_writable(output.path_in(folder))
  }
}

// Removing a file would get around its write protection.
fn check_writable(path: Path) {
  _ = io.open_to_write(path, create: false) catch io.Error { reason: :missing, .. } {}
}

// The failure that led here is the one to report, and the next run removes any draft that stays.
fn discard_drafts(outputs: [Output], folder: Path) {
  for output in outputs {
    io.remove(output.draft_in(folder)) catch _ {}
  }
}

fn remove_old_files(outputs: [Output], folder: Path) {
  for at, output in outputs {
    invariant every removed in outputs[..at] { io.remove(removed.path_in(folder)) returned _ }

    io.remove(output.path_in(folder))
  }
}
