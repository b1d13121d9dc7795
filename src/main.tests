// The command's options, files and exit codes. The tests in runs/ have what it prints for a scene.
import server/scenarios {
  CommandResult, read_file, read_file_bytes, run_command, set_disk_fault, write_file,
}
import ./runs/helpers { expect_nothing_saved, expect_scene_refused, with_places, with_scene }
import ./samples { drizzle_source, landfall_source }

test "the pictures are saved in a new folder, as SVG unless PPM is asked for" with scenarios {
  (option, extension, start) = each(("", "svg", "<svg "), (" --format ppm", "ppm", "P6\n"))
  with_scene(landfall_source, () => {
    expect run_command("scene.json --out a/b{option}") == CommandResult {}
    for name in ["rain", "wind", "answer"] {
      expect read_file_bytes("a/b/{name}.{extension}") is some(bytes) and bytes.starts_with(start)
    }
  })
}

test "an hour that's off the track is refused, and nothing is saved" with scenarios {
  with_scene(landfall_source, () => {
    expect run_command("scene.json --out lesson --hour 10.5") == CommandResult {
      exit_code: 2,
      stderr: "storm-radar: --hour must be on the track, from 0 to 10\n",
    }

    expect_nothing_saved()
  })
}

test "a folder that can't be made is reported" with scenarios {
  with_scene(landfall_source, () => {
    expect run_command("scene.json --out scene.json/a").exit_code == 3
  })
}

test "a mistake in the scene is named" with scenarios {
  with_scene(landfall_source.replace(`"max_mps": 58`, `"max_mps": 580`), () => {
    expect run_command("scene.json --out a") == CommandResult {
      exit_code: 1,
      stderr: "storm-radar: scene.json: \"storm.winds.max_mps\": must be 0 to 150\n",
    }
  })
}

test "a misspelled name is refused, and nothing is saved" with scenarios {
  fault = `"radar": line 22: the name at column 5 isn't allowed here. Did you mean wind_limit_mps?`
  expect_scene_refused(landfall_source.replace("wind_limit_mps", "wind_limit"), fault)
}

test "a missing scene is reported" with scenarios {
  with_scene(landfall_source, () => {
    expect run_command("x --out a")
      == CommandResult { exit_code: 2, stderr: "storm-radar: \"x\": no such file or folder\n" }
  })
}

test "a picture never replaces the scene" with scenarios {
  with_scene(landfall_source, () => {
    write_file("wind.svg", landfall_source)
    expect run_command("wind.svg --out .") == CommandResult {
      exit_code: 3,
      stderr: "storm-radar: a picture would replace the scene file\n",
    }

    expect read_file("wind.svg") == landfall_source
    expect read_file("rain.svg") is none and read_file("answer.svg") is none
  })
}

test "a full disk is reported, and leaves the old pictures" with scenarios {
  with_scene(landfall_source, () => {
    names = ["rain.svg", "wind.svg", "answer.svg"]
    for name in names { write_file(name, "old") }
    set_disk_fault(:full)
    expect run_command("scene.json --out .").exit_code == 3
    set_disk_fault(:ok)
    for name in names { expect read_file(name) == "old" }
  })
}

test "a run that can't save its pictures prints no key" with scenarios {
  with_scene(with_places(drizzle_source, [(25.05, -4.95)]), () => {
    run = run_command("scene.json --out scene.json/lesson")
    expect run.exit_code == 3 and run.stdout == ""
  })
}
