// Helpers for the tests that run the real main on a simulated machine.
import json
import server/scenarios { CommandResult, read_file, run_command }
import ../main as command

// The machine starts with the scene in scene.json.
pub fn with_scene(source: Str, commands: fn()) {
  scenarios.run(command.main, autostart: false, files: [("scene.json", source)], commands)
}

// The run succeeds, and prints just this key.
pub fn expect_key(source: Str, key: Str, options: Str = "") {
  with_scene(source, () => {
    expect run_command("scene.json --out lesson {options}") == CommandResult { stdout: key }
  })
}

// The run names this fault, and saves nothing.
pub fn expect_scene_refused(source: Str, fault: Str) {
  with_scene(source, () => {
    expect run_command("scene.json --out lesson")
      == CommandResult { exit_code: 1, stderr: "storm-radar: scene.json: {fault}\n" }
    expect_nothing_saved()
  })
}

pub fn expect_nothing_saved() {
  for name in ["rain", "wind", "answer"] { expect read_file("lesson/{name}.svg") is none }
}

// Adds a field to a scene, or replaces it. Its value is JSON, and needn't be one that's allowed.
pub fn with_field(source: Str, name: Str, value: Str) -> Text {
  var fields = tree_of(source)
  if not fields.put(name, tree_of(value)) { panic("a scene is an object") }
  fields.json()
}

fn tree_of(source: Str) -> json.Tree { json.Tree.read_json(source) else panic("it's JSON") }

// Each point is its km east and north.
fn list_of(points: [(F64, F64)]) -> Text {
  listed = points.map(((east, north)) => "\{\"east_km\": {east}, \"north_km\": {north}}")
  "[{listed.join(", ")}]"
}

pub fn with_places(source: Str, given: [(F64, F64)]) -> Text {
  with_field(source, "places", list_of(given))
}

pub fn with_coast(source: Str, shore: [(F64, F64)]) -> Text {
  with_field(source, "coast", list_of(shore))
}
