// These tests run the real main on a simulated machine.
import server/scenarios { CommandResult, read_file_bytes, run_command }

fn with_tool(scene: fn()) { scenarios.run(main, autostart: false, scene) }

fn is_ppm(name: Str, width: Int, height: Int) -> Bool {
  contents = read_file_bytes(name) else return false
  pixels = contents.strip_prefix("P6\n{width} {height}\n255\n") else return false
  pixels.size == width * height * 3
}

test "frame saves a PPM" with scenarios {
  with_tool(() => {
    expect run_command("frame 0 -o a.ppm") == CommandResult {}
    expect is_ppm("a.ppm", 960, 540)
  })
}

test "a file that can't be saved is reported" with scenarios {
  with_tool(() => {
    result = run_command("frame 0 -o missing/a.ppm")
    expect result.exit_code == 1 and result.stderr.contains("no such file or folder")
  })
}

test "the diary goes from the buses to the whistle" with scenarios {
  with_tool(() => {
    diary = run_command("diary").stdout
    expect diary.starts_with(
      "Week 1: she hears 30 of the 900 notes that come her way.\n  New: buses.\n"
    )
    expect diary.contains("  It's far too much.\nWeek 5")
    expect diary.ends_with("  New: whistle.\n")
  })
}
