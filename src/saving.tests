import system { FakeDisk }
import server/scenarios { check_concurrent, read_file, run_command, set_disk_fault }

// Saves three pictures that hold its argument, as main would after a scan.
fn save_only() -> u8 {
  [text] = Env.args() else return 2
  outputs = ["rain", "wind", "answer"].map(name => Output { name, bytes: concat(["{text}"]) })
  save("lesson", outputs, "scene.json") catch _ { return 3 }
  0
}

test "two runs into one folder leave the pictures of just one" with scenarios {
  scenarios.run(save_only, autostart: false, files: [("scene.json", "")], () => {
    check_concurrent("first", "second")
  })
}

test "a disk that fails as the answer is synced leaves all three old pictures" with scenarios {
  scenarios.run(save_only, autostart: false, files: [("scene.json", "")], () => {
    expect run_command("old").exit_code == 0

    // The first sync is for the folder's name, and the next two are the displays'.
    set_disk_fault(:error_after(3))
    expect run_command("new").exit_code == 3
    set_disk_fault(:ok)
    for name in ["rain", "wind", "answer"] { expect read_file("lesson/{name}") == "old" }
  })
}

// How a disk fails, after this many bytes, syncs or changes of any kind.
type DiskTrouble = fills(Int) | stops_syncing(Int) | fails_once(Int)

test "whenever the disk fails, a folder's pictures are all old or all new, unless a rename fails"
    with Fs, Disk, FileInfo, FileControl = FakeDisk.new() {
  names: List<Text> = ["answer", "rain", "wind"]
  save("lesson", names.map(name => Output { name, bytes: concat(["old"]) }), "scene.json")
  earlier_renames = Disk.publish.calls.size

  count = each(0..20)
  match each(DiskTrouble.fills(count), :stops_syncing(count), :fails_once(count)) {
    :fills(bytes) => Fs.free_bytes = bytes
    :stops_syncing(syncs) => Fs.syncs_before_failure = syncs
    :fails_once(changes) => Fs.failing_changes = [changes]
  }

  var is_saved = true
  save("lesson", names.map(name => Output { name, bytes: concat(["new"]) }), "scene.json") catch _ {
    is_saved = false
  }

  // Each kind of trouble has been tried at every step, if the last comes too late to matter.
  if count == 19 { expect is_saved }

  Fs.failing_changes = []
  renames = Disk.publish.calls[earlier_renames..]
  if renames.any(call => call.result != :done) {
    expect not is_saved
    return
  }

  expected = if is_saved or renames.size > 0 { "new" } else { "old" }
  for name in names { expect io.read_text("lesson/{name}") == expected }
  expect io.list_names("lesson") == names
}
