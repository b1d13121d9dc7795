// storm-radar SCENE
//
// Reads a scene file, and says what's wrong with it, if anything.
import cli
import io
import ./scene

// Scans an invented hurricane with a simulated radar.
data Options {
  scene_file: cli.File,  // a JSON file that describes the storm, the radar and the hills
}

Options is cli.Cli { scene_file as "SCENE" }

fn main() -> u8 {
  options = cli.read<Options>("storm-radar") catch e { return cli.report(e) }
  source = io.read(options.scene_file.path()) catch e { return io.report(2, "storm-radar: {e}") }
  _ = scene.parse(source) catch e {
    return io.report(1, "storm-radar: {options.scene_file}: {e}")
  }

  0
}
