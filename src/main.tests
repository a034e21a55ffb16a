// These tests run the real main on a simulated machine. So do those in footage.tests for `film`,
// reports.tests for `diary` and `chart`, and output.tests for saving over the fitting.
import server/scenarios {
  CommandResult, main_host, read_file, read_file_bytes, run_command, write_file,
}
import ./fitting { faint, five_weeks, patient, patient_text, quick, sudden }
import ./palette
import ./raster { Image }

pub fn with_tool(scene: fn()) { scenarios.run(main, autostart: false, scene) }

pub fn is_ppm(name: Str, width: Int, height: Int) -> Bool {
  contents = read_file_bytes(name) else return false
  pixels = contents.strip_prefix("P6\n{width} {height}\n255\n") else return false
  pixels.size == width * height * 3
}

pub fn all_files() -> Map<Text, List<u8>> { main_host().edit_disk(disk => copy disk.files) }

// The command succeeds in silence, and saves exactly these bytes in the file that -o names.
fn expect_saves(command: Str, expected: [u8]) {
  expect run_command("{command} -o saved") == CommandResult {}

  // Comparing them outside the `expect` keeps a failure from printing both files.
  is_same = read_file_bytes("saved") is some(saved) and saved == expected
  expect is_same
}

// The frame command

test "frame saves a PPM" with scenarios {
  with_tool(() => {
    expect run_command("frame 0 -o a.ppm") == CommandResult {}
    expect is_ppm("a.ppm", 960, 540)
  })
}

test "frame saves the moment that its number names" with scenarios {
  (number, week, tick) = each((0, 1, 0), (239, 1, 239), (870, 4, 150), (1679, 7, 239))
  expected = film.frame(Story.tell(), Time { week, tick }, 96).to_ppm()
  with_tool(() => expect_saves("frame {number} --width 96", expected))
}

test "frame saves the pictures whose captions, discs and lessons the other tests look at"
    with scenarios {
  set_time_limit(120s)
  number: walk.Frame = each(280, 309, 800, 1010, 1100, 1319)
  expected = film.frame(Story.tell(), Time.of_frame(number), 960).to_ppm()
  with_tool(() => expect_saves("frame {number}", expected))
}

// The sheet command

test "sheet saves eight frames on one page" with scenarios {
  with_tool(() => {
    expect run_command("sheet --width 96 -o a.ppm") == CommandResult {}
    expect is_ppm("a.ppm", 2 * 96 + 3 * 2, 4 * 54 + 5 * 2)
  })
}

test "the plain sheet has a late turning point, and its first two lines in full" with scenarios {
  story = Story.tell(faint())
  pictures = [40, 461].map(number => sheet.with_line_in_full(story, Time.of_frame(number), 480))
  top_row = raster.tile(pictures, 2, 10, palette.paper).pixels
  with_tool(() => {
    write_file("faint.txt", faint().to_text())
    expect run_command("sheet --aid faint.txt --width 480 -o faint.ppm") == CommandResult {}
    saved = read_file_bytes("faint.ppm") else panic("it was saved")
    is_same = saved.starts_with(concat(["P6\n990 1690\n255\n", top_row]))
    expect is_same
  })
}

// The film's own frames, laid out as a sheet is.
fn pasted(story: Story, numbers: [walk.Frame], width: Width) -> Image {
  frames = numbers.map(number => film.frame(story, Time.of_frame(number), width))
  raster.tile(frames, 2, width / 48, palette.paper)
}

test "sheet --at saves that frame of every walk, and then the last" with scenarios {
  set_time_limit(120s)
  expected = pasted(Story.tell(), [200, 440, 680, 920, 1160, 1400, 1640, 1679], 960).to_ppm()
  with_tool(() => expect_saves("sheet --at 200", expected))
}

test "sheet --at 160 has frame 1600 with its line in full" with scenarios {
  set_time_limit(120s)
  story = Story.tell()
  fading = pasted(story, [160, 400, 640, 880, 1120, 1360, 1600, 1679], 480)

  // The last frame is beside it, 490 pixels to the right, and has the same line in full.
  var expected = copy fading
  for y in 850 + 254..850 + 270 {
    for byte in (y * 990 + 10 + 70) * 3..(y * 990 + 10 + 268) * 3 {
      expected.pixels[byte] = fading.pixels[byte + 490 * 3]
    }
  }

  was_fading = expected != fading
  expect was_fading
  with_tool(() => expect_saves("sheet --at 160 --width 480", expected.to_ppm()))
}

test "sheet --at 239 follows a fitting, and has its last frame twice" with scenarios {
  set_time_limit(120s)
  expected = pasted(Story.tell(five_weeks()), [239, 479, 719, 959, 1199, 1199], 320).to_ppm()
  with_tool(() => {
    write_file("five.txt", five_weeks().to_text())
    expect_saves("sheet --aid five.txt --at 239 --width 320", expected)
  })
}

// The sound command

test "sound saves the soundtrack" with scenarios {
  set_time_limit(120s)
  expected = soundtrack.to_wav(Story.tell())
  with_tool(() => expect_saves("sound", expected))
}

// Reading a fitting, and the aid command

test "aid prints the usual fitting" with scenarios {
  expected = """
    # week low middle high highest
    1 50 85 90 95
    2 48 42 80 90
    3 46 38 38 80
    4 44 30 24 24
    7 44 30 12 20
    """
  with_tool(() => {
    expect run_command("aid") == CommandResult { stdout: "{expected}\n" }
  })
}

test "aid prints a fitting's lines without its comments, whatever bytes those hold" with scenarios {
  lines = "1 50 85 90 95\n2 44 30 24 24\n3 44 30 24 24\n5 44 30 12 20\n"
  with_tool(() => {
    write_file("fit.txt", concat(["# caf", [u8(0xe9)], "\n", lines]))
    expect run_command("aid --aid fit.txt")
      == CommandResult { stdout: "# week low middle high highest\n{lines}" }
  })
}

test "aid prints a fitting from another editor in its own form" with scenarios {
  text = "\u{feff}1 50 85 90 95\r\n02 44 30 24 24\r\n3 44 30 24 24 # no change\r\n5 44 30 12 20"
  expected = """
    # week low middle high highest
    1 50 85 90 95
    2 44 30 24 24
    3 44 30 24 24
    5 44 30 12 20
    """
  with_tool(() => {
    write_file("fit.txt", text)
    expect run_command("aid --aid fit.txt") == CommandResult { stdout: "{expected}\n" }
  })
}

test "a fitting that can't be read exits with 1" with scenarios {
  with_tool(() => {
    result = run_command("diary --aid missing.txt")
    expect result.exit_code == 1 and result.stdout == "" and result.stderr.contains("missing.txt")
  })
}

test "a refused fitting exits with 2, and prints and saves nothing" with scenarios {
  set_time_limit(120s)
  (text, fault) = each(
    (
      "# week low middle high highest\n1 50 85 90 95\n\n2 48 42 80 90\n3 46 43 38 80\n4 44 30 24 24\n7 44 30 12 20\n",
      "line 5",
    ),
    ("1 50 85 90 95\n2 48 42 80 90\n4 44 30 20 24\n7 44 30 12 20\n", "whistle"),
    (sudden(4).to_text(), "bell"),
    ("1 94 66 61 58\n2 44 30 24 24\n7 44 30 12 20\n", "dog"),
    ("1 50 85 90 95\n2 44 30 24 50\n7 44 30 12 20\n", "watering can"),
    ("", "no settings"),
  )
  with_tool(() => {
    write_file("fit.txt", text)
    for command in ["aid", "chart", "diary", "sound", "frame 0 -o a", "sheet -o a", "film a"] {
      result = run_command("{command} --aid fit.txt")
      expect result.exit_code == 2 and result.stdout == "" and result.stderr.contains(fault)
      expect read_file_bytes("a") is none and read_file_bytes("a/0000.ppm") is none
    }
  })
}

test "sheet --at is refused along with its fitting" with scenarios {
  with_tool(() => {
    write_file("fit.txt", "1 50 85 90 95\n2 44 30 24 24\n5 44 30 21 20\n")
    result = run_command("sheet --at 200 --aid fit.txt")
    expect result.exit_code == 2 and result.stdout == "" and result.stderr.contains("whistle")
  })
}

// Where the film ends

test "frame and film reach the end of a longer fitting" with scenarios {
  expected = film.frame(Story.tell(patient()), Time { week: 10, tick: 239 }, 960).to_ppm()
  with_tool(() => {
    write_file("patient.txt", patient_text)
    expect_saves("frame 2399 --aid patient.txt", expected)
    expect run_command("film out --aid patient.txt --week 10 --every 239 --width 16")
      == CommandResult {}
    for number in [2160, 2399] { expect is_ppm("out/{number}.ppm", 16, 9) }
  })
}

test "a shorter fitting's film ends sooner" with scenarios {
  (arguments, exit_code) = each(
    ("frame 1439 --width 16 -o a", 0),
    ("frame 1440 --width 16 -o a", 2),
    ("film a --week 6 --every 240 --width 16", 0),
    ("film a --week 7 --every 240 --width 16", 2),
  )
  with_tool(() => {
    write_file("quick.txt", quick().to_text())
    expect Int(run_command("{arguments} --aid quick.txt").exit_code) == exit_code
    expect (is_ppm("a", 16, 9) or is_ppm("a/1200.ppm", 16, 9)) == (exit_code == 0)
  })
}

test "a frame or a week past the film's end is told where the film ends" with scenarios {
  (arguments, message) = each(
    ("frame 1680", "NUMBER: the frames are numbered from 0 to 1679"),
    ("film a --week 8", "--week: the weeks are numbered from 1 to 7"),
  )
  with_tool(() => {
    expect run_command(arguments)
      == CommandResult { exit_code: 2, stderr: "street: {message} (see --help)\n" }
  })
}

test "a frame past a shorter film's end is told where that film ends" with scenarios {
  message = "street: NUMBER: the frames are numbered from 0 to 1199 (see --help)\n"
  with_tool(() => {
    write_file("five.txt", five_weeks().to_text())
    expect run_command("frame 1200 --aid five.txt")
      == CommandResult { exit_code: 2, stderr: message }
  })
}

// Wrong command lines

test "a number that's out of range is refused" with scenarios {
  arguments = each(
    "frame 1680",
    "frame -1",
    "frame 0 --width 15",
    "sheet --width 7681",
    "film a --week 8",
    "film a --every 0",
  )
  with_tool(() => {
    result = run_command(arguments)
    expect result.exit_code == 2 and result.stdout == "" and result.stderr.starts_with("street")
  })
}

test "any other --at is told the range, and nothing is saved" with scenarios {
  number = each("240", "-1", "99999999999999999999", "noon", "1.5")
  out = each("", " -o a")
  message = "street: --at has to be a whole number from 0 to 239 (see --help)\n"
  with_tool(() => {
    expect run_command("sheet --at {number}{out}")
      == CommandResult { exit_code: 2, stderr: message }
    expect read_file_bytes("a") is none
  })
}

test "no other command takes --at" with scenarios {
  command = each("frame 10", "film a", "sound", "diary", "aid", "chart")
  with_tool(() => {
    expect run_command("{command} --at 200")
      == CommandResult { exit_code: 2, stderr: "street: unknown option --at (see --help)\n" }
  })
}
