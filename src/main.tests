// These tests run the real main on a simulated machine.
import server/scenarios { CommandResult, run_command }
import ./samples { landfall_source }

fn with_scene(source: Str, commands: fn()) {
  scenarios.run(main, autostart: false, files: [("scene.json", source)], commands)
}

test "the example is accepted" with scenarios {
  with_scene(landfall_source, () => { expect run_command("scene.json") == CommandResult {} })
}

test "a mistake in the scene is named" with scenarios {
  with_scene(landfall_source.replace(`"max_mps": 58`, `"max_mps": 580`), () => {
    expect run_command("scene.json") == CommandResult {
      exit_code: 1,
      stderr: "storm-radar: scene.json: \"storm.winds.max_mps\": must be 0 to 150\n",
    }
  })
}

test "a missing scene is reported" with scenarios {
  with_scene(landfall_source, () => {
    expect run_command("x")
      == CommandResult { exit_code: 2, stderr: "storm-radar: \"x\": no such file or folder\n" }
  })
}
