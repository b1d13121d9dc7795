// Saves a run's pictures in their folder as a set, and never over the scene file.
import error
import file_changes { PendingFile, SaveOptions }
import io

pub data Output { name: Text, bytes: List<u8> }

// Every file is written and synced before any takes its name, and runs take turns, so neither a
// full disk nor another run leaves a mixed set.
pub fn save(path: Path, outputs: [Output], scene_file: Path) {
  folder = io.Folder.open_or_create(path)
  if outputs.any(output => io.is_same_file("{path}/{output.name}", scene_file)) {
    fail error.other("a picture would replace the scene file")
  }

  _lock = folder.lock()
  write_then_rename(folder, outputs, synced: [])
  folder.sync()
}

// A pending file only lasts as long as its closure, so each call nests the next. A batch from
// `file_changes.save_many` won't do, as it renames the other files when one's sync fails.
fn write_then_rename(folder: io.Folder, outputs: [Output], synced: [PendingFile]) {
  output = outputs.first() else {
    for pending in synced { pending.commit_unsynced() }
    return
  }

  options = SaveOptions { mode: 0o666 }
  file_changes.with_uncommitted_file_in(folder, output.name, options, pending => {
    pending.file.write_at(0, output.bytes) catch reason { fail folder.error(output.name, reason) }
    if Disk.sync(pending.file, whole: true) is :failed(reason) {
      fail folder.error(output.name, reason)
    }

    write_then_rename(folder, outputs[1..], synced + [copy pending])
  })
}
