// storm-radar SCENE --out FOLDER [--hour H] [--format svg|ppm] [--quiz]
//
// Scans the scene's storm, saves the pictures in the folder, and prints the key to any places.
import cli
import error
import file_changes { PendingFile, SaveOptions }
import io
import ./beam { Site }
import ./coast { Coast }
import ./key
import ./panel
import ./picture { Picture }
import ./places { Places }
import ./ppm
import ./quiz
import ./scan { Scan }
import ./scene { Hour, Scene }
import ./svg
import ./weather { Weather }

// Scans an invented hurricane with a simulated radar, and saves the rain and wind displays with an
// answer that marks where they mislead. Prints a key to any lettered places.
data Options {
  scene_file: cli.File,   // a JSON file that describes the storm, the radar and the hills
  out: cli.File,          // the folder for the pictures, which is made if it's missing
  hour: Hour?,            // the hour of the track to scan at (default: its first)
  format: Format = :svg,  // the kind of picture file
  quiz: Bool,             // add a lettered place for each mark that the scene's places lack
}

Options is cli.Cli {
  scene_file as "SCENE",
  out as "-o --out FOLDER",
  hour as "--hour H",
  format as "--format",
  quiz as "--quiz"
}

type Format = svg | ppm

data Output { name: Text, bytes: List<u8> }

fn output_of(name: Str, picture: Picture, format: Format) -> Output {
  bytes = match format {
    :svg => svg.encode(picture)
    :ppm => ppm.encode(picture)
  }

  Output { name: "{name}.{format.name}", bytes }
}

data Lesson { pictures: List<Output>, key: Text }

// Returns none if the track doesn't cover that hour. No port may be used, so neither the clock nor
// a random number can keep a lost answer from being made again.
fn lesson_of(subject: Scene, given: Places, hour: Hour, format: Format, is_quiz: Bool) -> Lesson?
    uses nothing {
  scan = Scan(Site(subject.radar, subject.hills), try Weather.at_hour(subject.storm, hour))
  lettered = if is_quiz { quiz.with_picks(scan, given) } else { given }
  shore = Coast.of(subject.coast, subject.radar)
  Lesson {
    pictures: [
      output_of("rain", panel.draw(:rain, scan, lettered, shore), format),
      output_of("wind", panel.draw(:wind, scan, lettered, shore), format),
      output_of("answer", panel.draw_answer(scan, lettered, shore), format),
    ],
    key: key.text_of(scan, lettered, shore),
  }
}

// Every file is written and synced before any takes its name, and runs take turns, so neither a
// full disk nor another run leaves a mixed set.
fn save(path: Path, outputs: [Output], scene_file: Path) {
  folder = io.Folder.open_or_create(path)
  if outputs.any(output => io.is_same_file("{path}/{output.name}", scene_file)) {
    fail error.other("a picture would replace the scene file")
  }

  _lock = folder.lock()
  write_then_rename(folder, outputs, synced: [])
  folder.sync()
}

// A pending file only lasts as long as its closure, so each call nests the next. A batch from
// `file_changes.save_many` won't do, as it renames the other files when one's sync fails.
fn write_then_rename(folder: io.Folder, outputs: [Output], synced: [PendingFile]) {
  output = outputs.first() else {
    for pending in synced { pending.commit_unsynced() }
    return
  }

  options = SaveOptions { mode: 0o666 }
  file_changes.with_uncommitted_file_in(folder, output.name, options, pending => {
    pending.file.write_at(0, output.bytes) catch reason { fail folder.error(output.name, reason) }
    if Disk.sync(pending.file, whole: true) is :failed(reason) {
      fail folder.error(output.name, reason)
    }

    write_then_rename(folder, outputs[1..], synced + [copy pending])
  })
}

fn main() -> u8 {
  // No key is printed for pictures that weren't saved.
  claim before io.write_stdout(_) { save returned _ }
  claim never uses Stdout except [io.write_stdout, cli.read, cli.report]

  options = cli.read<Options>("storm-radar") catch e { return cli.report(e) }
  source = io.read(options.scene_file.path()) catch e { return io.report(2, "storm-radar: {e}") }
  subject = scene.parse(source) catch e {
    return io.report(1, "storm-radar: {options.scene_file}: {e}")
  }

  given = places.locate(subject.places, subject.radar) catch e {
    return io.report(1, "storm-radar: {options.scene_file}: {e}")
  }

  track = subject.storm.track
  hour = options.hour else track[0].hour
  lesson = lesson_of(subject, given, hour, options.format, options.quiz) else {
    last = track[track.size - 1].hour
    return io.report(2, "storm-radar: --hour must be on the track, from {track[0].hour} to {last}")
  }

  save(options.out.path(), lesson.pictures, options.scene_file.path()) catch e {
    return io.report(3, "storm-radar: {e}")
  }

  if lesson.key.is_empty() { return 0 }
  io.write_stdout(lesson.key) catch e { return io.report(3, "storm-radar: the key was lost: {e}") }

  0
}
