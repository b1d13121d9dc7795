// storm-radar SCENE --out FOLDER [--hour H] [--format svg|ppm] [--quiz]
//
// Scans the scene's storm, saves the pictures in the folder, and prints the key to any places.
import cli
import io
import ./beam { Site }
import ./coast { Coast }
import ./key
import ./panel
import ./picture { Picture }
import ./places { Places }
import ./ppm
import ./quiz
import ./saving { Output, save }
import ./scan { Scan }
import ./scene { Hour, Scene }
import ./svg
import ./weather { Weather }

// Scans an invented hurricane with a simulated radar, and saves the rain and wind displays with an
// answer that marks where they mislead. Prints a key to any lettered places.
data Options {
  scene_file: cli.File,   // a JSON file that describes the storm, the radar and the hills
  out: cli.File,          // the folder for the pictures, which is made if it's missing
  hour: Hour?,            // the hour of the track to scan at (default: its first)
  format: Format = :svg,  // the kind of picture file
  quiz: Bool,             // add a lettered place for each mark that the scene's places lack
}

Options is cli.Cli {
  scene_file as "SCENE",
  out as "-o --out FOLDER",
  hour as "--hour H",
  format as "--format",
  quiz as "--quiz"
}

type Format = svg | ppm

fn output_of(name: Str, picture: Picture, format: Format) -> Output {
  bytes = match format {
    :svg => svg.encode(picture)
    :ppm => ppm.encode(picture)
  }

  Output { name: "{name}.{format.name}", bytes }
}

data Lesson { pictures: List<Output>, key: Text }

// Returns none if the track doesn't cover that hour. No port may be used, so neither the clock nor
// a random number can keep a lost answer from being made again.
fn lesson_of(subject: Scene, given: Places, hour: Hour, format: Format, is_quiz: Bool) -> Lesson?
    uses nothing {
  scan = Scan(Site(subject.radar, subject.hills), try Weather.at_hour(subject.storm, hour))
  lettered = if is_quiz { quiz.with_picks(scan, given) } else { given }
  shore = Coast.of(subject.coast, subject.radar)
  Lesson {
    pictures: [
      output_of("rain", panel.draw(:rain, scan, lettered, shore), format),
      output_of("wind", panel.draw(:wind, scan, lettered, shore), format),
      output_of("answer", panel.draw_answer(scan, lettered, shore), format),
    ],
    key: key.text_of(scan, lettered, shore),
  }
}

pub fn main() -> u8 {
  // No key is printed for pictures that weren't saved.
  claim before io.write_stdout(_) { save returned _ }
  claim never uses Stdout except [io.write_stdout, cli.read, cli.report]

  options = cli.read<Options>("storm-radar") catch e { return cli.report(e) }
  source = io.read(options.scene_file.path()) catch e { return io.report(2, "storm-radar: {e}") }
  subject = scene.parse(source) catch e {
    return io.report(1, "storm-radar: {options.scene_file}: {e}")
  }

  given = places.locate(subject.places, subject.radar) catch e {
    return io.report(1, "storm-radar: {options.scene_file}: {e}")
  }

  track = subject.storm.track
  hour = options.hour else track[0].hour
  lesson = lesson_of(subject, given, hour, options.format, options.quiz) else {
    last = track[track.size - 1].hour
    return io.report(2, "storm-radar: --hour must be on the track, from {track[0].hour} to {last}")
  }

  save(options.out.path(), lesson.pictures, options.scene_file.path()) catch e {
    return io.report(3, "storm-radar: {e}")
  }

  if lesson.key.is_empty() { return 0 }
  io.write_stdout(lesson.key) catch e { return io.report(3, "storm-radar: the key was lost: {e}") }

  0
}
