// These tests run the real main on a simulated machine.
import server/scenarios {
  CommandResult, check_concurrent, read_file, read_file_bytes, run_command, set_disk_fault,
  write_file,
}
import ./samples { landfall_source }

fn with_scene(source: Str, commands: fn()) {
  scenarios.run(main, autostart: false, files: [("scene.json", source)], commands)
}

test "the pictures are saved in a new folder, as SVG unless PPM is asked for" with scenarios {
  (option, extension, start) = each(("", "svg", "<svg "), (" --format ppm", "ppm", "P6\n"))
  with_scene(landfall_source, () => {
    expect run_command("scene.json --out a/b{option}") == CommandResult {}
    for name in ["rain", "wind", "answer"] {
      expect read_file_bytes("a/b/{name}.{extension}") is some(bytes) and bytes.starts_with(start)
    }
  })
}

test "an hour that's off the track is refused" with scenarios {
  with_scene(landfall_source, () => {
    expect run_command("scene.json --out a --hour 10.5") == CommandResult {
      exit_code: 2,
      stderr: "storm-radar: --hour must be on the track, from 0 to 10\n",
    }
  })
}

test "a folder that can't be made is reported" with scenarios {
  with_scene(landfall_source, () => {
    expect run_command("scene.json --out scene.json/a").exit_code == 3
  })
}

test "a mistake in the scene is named" with scenarios {
  with_scene(landfall_source.replace(`"max_mps": 58`, `"max_mps": 580`), () => {
    expect run_command("scene.json --out a") == CommandResult {
      exit_code: 1,
      stderr: "storm-radar: scene.json: \"storm.winds.max_mps\": must be 0 to 150\n",
    }
  })
}

test "a missing scene is reported" with scenarios {
  with_scene(landfall_source, () => {
    expect run_command("x --out a")
      == CommandResult { exit_code: 2, stderr: "storm-radar: \"x\": no such file or folder\n" }
  })
}

test "a picture never replaces the scene" with scenarios {
  with_scene(landfall_source, () => {
    write_file("wind.svg", landfall_source)
    expect run_command("wind.svg --out .") == CommandResult {
      exit_code: 3,
      stderr: "storm-radar: a picture would replace the scene file\n",
    }

    expect read_file("wind.svg") == landfall_source and read_file("rain.svg") is none
  })
}

test "a full disk is reported, and leaves the old pictures" with scenarios {
  with_scene(landfall_source, () => {
    names = ["rain.svg", "wind.svg", "answer.svg"]
    for name in names { write_file(name, "old") }
    set_disk_fault(:full)
    expect run_command("scene.json --out .").exit_code == 3
    set_disk_fault(:ok)
    for name in names { expect read_file(name) == "old" }
  })
}

// Saves three pictures that hold its argument, as main would after a scan.
fn save_only() -> u8 {
  [text] = Env.args() else return 2
  outputs = ["rain", "wind", "answer"].map(name => Output { name, bytes: concat(["{text}"]) })
  save("lesson", outputs, "scene.json") catch _ { return 3 }
  0
}

test "two runs into one folder leave the pictures of just one" with scenarios {
  scenarios.run(save_only, autostart: false, files: [("scene.json", "")], () => {
    check_concurrent("first", "second")
  })
}

// It rains everywhere, in a wind of 20 m/s from the west. Each pixel is 0.1 km.
const drizzle_source: Str = `
  {
    "storm": {
      "eye": {"radius_km": 1, "wall_width_km": 2, "wall_dbz": 35},
      "shield": {"radius_km": 1000, "dbz": 35},
      "winds": {"max_mps": 0},
      "track": [
        {"hour": 0, "east_km": -100, "north_km": 0}, {"hour": 1, "east_km": -28, "north_km": 0}
      ]
    },
    "radar": {
      "east_km": 10, "north_km": -5, "elevation_deg": 0, "range_km": 30, "wavelength": "s",
      "wind_limit_mps": 20
    }
  }
  `

// Adds places, each as its km east and north, to a scene.
fn with_places(source: Str, given: [(F64, F64)]) -> Text {
  listed = given.map(((east, north)) => "\{\"east_km\": {east}, \"north_km\": {north}}")
  source.replace(`"radar"`, "\"places\": [{listed.join(", ")}], \"radar\"")
}

test "a place that's too close or off the map is named, and nothing is saved" with scenarios {
  (second, fault) = each(
    ((26.95, -3.05), "places A and B must be at least 20 pixels apart"),
    ((40.0, -5.0), "place B is off the map"),
  )

  with_scene(with_places(drizzle_source, [(25.05, -4.95), second]), () => {
    expect run_command("scene.json --out lesson")
      == CommandResult { exit_code: 1, stderr: "storm-radar: scene.json: {fault}\n" }
    for name in ["rain", "wind", "answer"] { expect read_file("lesson/{name}.svg") is none }
  })
}
