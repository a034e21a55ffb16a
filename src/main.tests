// These tests run the real main on a simulated machine.
import file_details
import random
import system { FakeDisk }
import server/scenarios {
  CommandResult, main_host, read_file, read_file_bytes, run_command, write_file,
}
import ./fitting { faint, five_weeks, patient, patient_text, quick, sudden }
import ./palette
import ./raster { Image }

pub fn with_tool(scene: fn()) { scenarios.run(main, autostart: false, scene) }

fn is_ppm(name: Str, width: Int, height: Int) -> Bool {
  contents = read_file_bytes(name) else return false
  pixels = contents.strip_prefix("P6\n{width} {height}\n255\n") else return false
  pixels.size == width * height * 3
}

// The command succeeds in silence, and saves exactly these bytes in the file that -o names.
fn expect_saves(command: Str, expected: [u8]) {
  expect run_command("{command} -o saved") == CommandResult {}

  // Comparing them outside the `expect` keeps a failure from printing both files.
  is_same = read_file_bytes("saved") is some(saved) and saved == expected
  expect is_same
}

test "frame saves a PPM" with scenarios {
  with_tool(() => {
    expect run_command("frame 0 -o a.ppm") == CommandResult {}
    expect is_ppm("a.ppm", 960, 540)
  })
}

test "a file that can't be saved is reported" with scenarios {
  with_tool(() => {
    result = run_command("frame 0 -o missing/a.ppm")
    expect result.exit_code == 1 and result.stderr.contains("no such file or folder")
  })
}

test "film saves the chosen frames, each as frame would paint it" with scenarios {
  with_tool(() => {
    expect run_command("film out/walk --week 4 --every 100 --width 64") == CommandResult {}
    for number in ["0720", "0820", "0920"] { expect is_ppm("out/walk/{number}.ppm", 64, 36) }
    expect read_file_bytes("out/walk/0721.ppm") is none
    expect run_command("frame 820 --width 64 -o a.ppm") == CommandResult {}
    expect read_file_bytes("a.ppm") == read_file_bytes("out/walk/0820.ppm")
  })
}

test "sheet saves eight frames on one page" with scenarios {
  with_tool(() => {
    expect run_command("sheet --width 96 -o a.ppm") == CommandResult {}
    expect is_ppm("a.ppm", 2 * 96 + 3 * 2, 4 * 54 + 5 * 2)
  })
}

// The film's own frames, laid out as a sheet is.
fn pasted(story: Story, numbers: [walk.Frame], width: Width) -> Image {
  frames = numbers.map(number => film.frame(story, Time.of_frame(number), width))
  raster.tile(frames, 2, width / 48, palette.paper)
}

test "sheet --at saves that frame of every walk, and then the last" with scenarios {
  set_time_limit(120s)
  expected = pasted(Story.tell(), [200, 440, 680, 920, 1160, 1400, 1640, 1679], 960).to_ppm()
  with_tool(() => expect_saves("sheet --at 200", expected))
}

test "sheet --at 160 has frame 1600 with its line in full" with scenarios {
  set_time_limit(120s)
  story = Story.tell()
  fading = pasted(story, [160, 400, 640, 880, 1120, 1360, 1600, 1679], 480)

  // The last frame is beside it, 490 pixels to the right, and has the same line in full.
  var expected = copy fading
  for y in 850 + 254..850 + 270 {
    for byte in (y * 990 + 10 + 70) * 3..(y * 990 + 10 + 268) * 3 {
      expected.pixels[byte] = fading.pixels[byte + 490 * 3]
    }
  }

  was_fading = expected != fading
  expect was_fading
  with_tool(() => expect_saves("sheet --at 160 --width 480", expected.to_ppm()))
}

test "sheet --at 239 follows a fitting, and has its last frame twice" with scenarios {
  set_time_limit(120s)
  expected = pasted(Story.tell(five_weeks()), [239, 479, 719, 959, 1199, 1199], 320).to_ppm()
  with_tool(() => {
    write_file("five.txt", five_weeks().to_text())
    expect_saves("sheet --aid five.txt --at 239 --width 320", expected)
  })
}

test "any other --at is told the range, and nothing is saved" with scenarios {
  number = each("240", "-1", "99999999999999999999", "noon", "1.5")
  out = each("", " -o a")
  message = "street: --at has to be a whole number from 0 to 239 (see --help)\n"
  with_tool(() => {
    expect run_command("sheet --at {number}{out}")
      == CommandResult { exit_code: 2, stderr: message }
    expect read_file_bytes("a") is none
  })
}

test "no other command takes --at" with scenarios {
  command = each("frame 10", "film a", "sound", "diary", "aid", "chart")
  with_tool(() => {
    expect run_command("{command} --at 200")
      == CommandResult { exit_code: 2, stderr: "street: unknown option --at (see --help)\n" }
  })
}

test "sheet --at is refused along with its fitting" with scenarios {
  with_tool(() => {
    write_file("fit.txt", "1 50 85 90 95\n2 44 30 24 24\n5 44 30 21 20\n")
    result = run_command("sheet --at 200 --aid fit.txt")
    expect result.exit_code == 2 and result.stdout == "" and result.stderr.contains("whistle")
  })
}

test "a number that's out of range is refused" with scenarios {
  arguments = each(
    "frame 1680",
    "frame -1",
    "frame 0 --width 15",
    "sheet --width 7681",
    "film a --week 8",
    "film a --every 0",
  )
  with_tool(() => {
    result = run_command(arguments)
    expect result.exit_code == 2 and result.stdout == "" and result.stderr.starts_with("street")
  })
}

test "a frame or a week past the film's end is told where the film ends" with scenarios {
  (arguments, message) = each(
    ("frame 1680", "NUMBER: the frames are numbered from 0 to 1679"),
    ("film a --week 8", "--week: the weeks are numbered from 1 to 7"),
  )
  with_tool(() => {
    expect run_command(arguments)
      == CommandResult { exit_code: 2, stderr: "street: {message} (see --help)\n" }
  })
}

test "frame saves the moment that its number names" with scenarios {
  (number, week, tick) = each((0, 1, 0), (239, 1, 239), (870, 4, 150), (1679, 7, 239))
  expected = film.frame(Story.tell(), Time { week, tick }, 96).to_ppm()
  with_tool(() => expect_saves("frame {number} --width 96", expected))
}

test "frame saves the pictures whose captions, discs and lessons the other tests look at"
    with scenarios {
  set_time_limit(120s)
  number: walk.Frame = each(280, 309, 800, 1010, 1100, 1319)
  expected = film.frame(Story.tell(), Time.of_frame(number), 960).to_ppm()
  with_tool(() => expect_saves("frame {number}", expected))
}

test "film replaces frames of the same name, and leaves other files alone" with scenarios {
  with_tool(() => {
    for name in ["0000.ppm", "0001.ppm", "notes.txt"] { write_file("out/{name}", "old") }
    expect run_command("film out --week 1 --every 240 --width 16") == CommandResult {}
    expect is_ppm("out/0000.ppm", 16, 9)
    for name in ["0001.ppm", "notes.txt"] { expect read_file("out/{name}") == "old" }
  })
}

test "film stops with 1 if it can't make its folder, or can't save a frame" with scenarios {
  in_the_way = each("out", "out/0001.ppm/keep")
  with_tool(() => {
    write_file(in_the_way, "old")
    result = run_command("film out --week 1 --width 16")
    expect result.exit_code == 1 and result.stderr.starts_with("street: ")
    expect read_file(in_the_way) == "old"
  })
}

test "sound saves the soundtrack" with scenarios {
  set_time_limit(120s)
  expected = soundtrack.to_wav(Story.tell())
  with_tool(() => expect_saves("sound", expected))
}

test "aid prints the usual fitting" with scenarios {
  expected = """
    # week low middle high highest
    1 50 85 90 95
    2 48 42 80 90
    3 46 38 38 80
    4 44 30 24 24
    7 44 30 12 20
    """
  with_tool(() => {
    expect run_command("aid") == CommandResult { stdout: "{expected}\n" }
  })
}

test "frame and film reach the end of a longer fitting" with scenarios {
  expected = film.frame(Story.tell(patient()), Time { week: 10, tick: 239 }, 960).to_ppm()
  with_tool(() => {
    write_file("patient.txt", patient_text)
    expect_saves("frame 2399 --aid patient.txt", expected)
    expect run_command("film out --aid patient.txt --week 10 --every 239 --width 16")
      == CommandResult {}
    for number in [2160, 2399] { expect is_ppm("out/{number}.ppm", 16, 9) }
  })
}

test "a shorter fitting's film ends sooner" with scenarios {
  (arguments, exit_code) = each(
    ("frame 1439 --width 16 -o a", 0),
    ("frame 1440 --width 16 -o a", 2),
    ("film a --week 6 --every 240 --width 16", 0),
    ("film a --week 7 --every 240 --width 16", 2),
  )
  with_tool(() => {
    write_file("quick.txt", quick().to_text())
    expect Int(run_command("{arguments} --aid quick.txt").exit_code) == exit_code
    expect (is_ppm("a", 16, 9) or is_ppm("a/1200.ppm", 16, 9)) == (exit_code == 0)
  })
}

test "aid prints a fitting's lines without its comments, whatever bytes those hold" with scenarios {
  lines = "1 50 85 90 95\n2 44 30 24 24\n3 44 30 24 24\n5 44 30 12 20\n"
  with_tool(() => {
    write_file("fit.txt", concat(["# caf", [u8(0xe9)], "\n", lines]))
    expect run_command("aid --aid fit.txt")
      == CommandResult { stdout: "# week low middle high highest\n{lines}" }
  })
}

test "a refused fitting exits with 2, and prints and saves nothing" with scenarios {
  set_time_limit(120s)
  (text, fault) = each(
    (
      "# week low middle high highest\n1 50 85 90 95\n\n2 48 42 80 90\n3 46 43 38 80\n4 44 30 24 24\n7 44 30 12 20\n",
      "line 5",
    ),
    ("1 50 85 90 95\n2 48 42 80 90\n4 44 30 20 24\n7 44 30 12 20\n", "whistle"),
    (sudden(4).to_text(), "bell"),
    ("1 94 66 61 58\n2 44 30 24 24\n7 44 30 12 20\n", "dog"),
    ("1 50 85 90 95\n2 44 30 24 50\n7 44 30 12 20\n", "watering can"),
    ("", "no settings"),
  )
  with_tool(() => {
    write_file("fit.txt", text)
    for command in ["aid", "chart", "diary", "sound", "frame 0 -o a", "sheet -o a", "film a"] {
      result = run_command("{command} --aid fit.txt")
      expect result.exit_code == 2 and result.stdout == "" and result.stderr.contains(fault)
      expect read_file_bytes("a") is none and read_file_bytes("a/0000.ppm") is none
    }
  })
}

test "a fitting that can't be read exits with 1" with scenarios {
  with_tool(() => {
    result = run_command("diary --aid missing.txt")
    expect result.exit_code == 1 and result.stdout == "" and result.stderr.contains("missing.txt")
  })
}

const my_fitting: Text = "# my first try\n{five_weeks().to_text()}"

test "a picture or a soundtrack isn't saved over its fitting" with scenarios {
  command =
    each("sheet --aid mine.txt --width 64 -o mine.txt", "sound --aid mine.txt -o ./mine.txt")
  with_tool(() => {
    write_file("mine.txt", my_fitting)
    result = run_command(command)
    expect result.exit_code == 2 and result.stdout == "" and result.stderr.contains("mine.txt")
    expect run_command("aid --aid mine.txt").stdout == five_weeks().to_text()
  })
}

fn all_files() -> Map<Text, List<u8>> { main_host().edit_disk(disk => copy disk.files) }

// The fitting is d/mine.txt, and `name` is a link to it.
fn link_to_fitting(name: Path, is_hard: Bool) {
  main_host().edit_disk(disk => with Fs, Disk, FileInfo, FileControl = edit disk {
    (if is_hard {
      file_details.make_hard_link("d/mine.txt", name)
    } else {
      file_details.make_symlink("/here/d/mine.txt", name)
    }) catch e {
      panic("{e}")
    }
  })
}

test "no command saves over its fitting, by any name for either" with scenarios {
  set_time_limit(120s)
  command = each("frame 0 --width 16", "sheet --width 16", "sheet --at 9 --width 16", "sound")
  names = ["d/mine.txt", "./d/../d/mine.txt", "/here/d/mine.txt", "soft", "hard"]
  name = each(names)
  with_tool(() => {
    write_file("d/mine.txt", my_fitting)
    link_to_fitting("soft", is_hard: false)
    link_to_fitting("hard", is_hard: true)
    before = all_files()
    for (aid, out) in [("d/mine.txt", name), (name, "d/mine.txt")] {
      result = run_command("{command} --aid {aid} -o {out}")
      expect result.exit_code == 2 and result.stdout == "" and result.stderr.contains(out)
      expect all_files() == before
    }
  })
}

test "film saves no frame at all if one of them would be its fitting" with scenarios {
  set_time_limit(120s)
  frame = each("0000.ppm", "1100.ppm")
  aid = each("d/{frame}", "d/mine.txt")
  is_hard = each(true, false)
  with_tool(() => {
    write_file("d/mine.txt", my_fitting)
    link_to_fitting("d/{frame}", is_hard)
    before = all_files()
    result = run_command("film d --aid {aid} --every 100 --width 16")
    expect result.exit_code == 2 and result.stdout == "" and result.stderr.contains(frame)
    expect all_files() == before
  })
}

test "a copy of the fitting is replaced, and a fitting among the frames is left alone"
    with scenarios {
  command = each("frame 0 -o d/0000.ppm", "film d --week 1 --every 240")
  with_tool(() => {
    for name in ["d/0000.ppm", "d/0001.ppm"] { write_file(name, my_fitting) }
    expect run_command("{command} --aid d/0001.ppm --width 16") == CommandResult {}
    expect is_ppm("d/0000.ppm", 16, 9) and read_file("d/0001.ppm") == my_fitting
  })
}

test "a shorter film is refused by a folder that has the old one's ending" with scenarios {
  with_tool(() => {
    write_file("five.txt", my_fitting)
    for name in ["1199.ppm", "1200.ppm", "1679.ppm", "2000.txt", "12000.ppm"] {
      write_file("d/{name}", "old")
    }

    result = run_command("film d --aid five.txt --week 1 --every 120 --width 16")
    expect result.exit_code == 2 and result.stdout == "" and result.stderr.contains("1200.ppm")
    expect run_command("film d --week 1 --every 120 --width 16") == CommandResult {}
  })
}

// None of these is a frame's name, though each has a number past the end of any film.
const other_names = [
  "02400.ppm", "24000.ppm", "+2400.ppm", "2e10.ppm", "2400.PPM", "2400.ppm~", "2400.ppm.ppm",
  "2400.txt", "2400", ".2400.ppm", "a2400.ppm", "older/2400.ppm",
]

test "film leaves no frame after its ending, or else names the first and changes nothing"
    with scenarios {
  set_time_limit(120s)
  weeks = each(5, 7, 10)
  end = weeks * 240
  var dice = random.new(weeks * 100 + each(0..12))
  old_frames =
    [0, end - 1, end, end + 1, end + dice.below(5000), 9999].filter(_ => dice.below(3) == 0)
  part = ["--every 700", "--week 1 --every 240", "--week {weeks} --every 239"][dice.below(3)]
  with_tool(() => {
    write_file("fit.txt", sudden(weeks).to_text())
    for name in other_names { write_file("d/{name}", "mine") }
    for number in old_frames { write_file("d/{number.zero_pad(4)}.ppm", "old") }
    before = all_files()
    result = run_command("film d --aid fit.txt --width 16 {part}")
    if old_frames.filter(number => number >= end).min() is some(first) {
      expect result.exit_code == 2 and result.stderr.contains("d/{first}.ppm")
      expect all_files() == before
    } else {
      expect result == CommandResult {} and all_files() != before
      expect other_names.all(name => read_file("d/{name}") == "mine")
    }
  })
}

test "the plain sheet has a late turning point, and its first two lines in full" with scenarios {
  story = Story.tell(faint())
  pictures = [40, 461].map(number => sheet.with_line_in_full(story, Time.of_frame(number), 480))
  top_row = raster.tile(pictures, 2, 10, palette.paper).pixels
  with_tool(() => {
    write_file("faint.txt", faint().to_text())
    expect run_command("sheet --aid faint.txt --width 480 -o faint.ppm") == CommandResult {}
    saved = read_file_bytes("faint.ppm") else panic("it was saved")
    is_same = saved.starts_with(concat(["P6\n990 1690\n255\n", top_row]))
    expect is_same
  })
}

test "aid prints a fitting from another editor in its own form" with scenarios {
  text = "\u{feff}1 50 85 90 95\r\n02 44 30 24 24\r\n3 44 30 24 24 # no change\r\n5 44 30 12 20"
  expected = """
    # week low middle high highest
    1 50 85 90 95
    2 44 30 24 24
    3 44 30 24 24
    5 44 30 12 20
    """
  with_tool(() => {
    write_file("fit.txt", text)
    expect run_command("aid --aid fit.txt") == CommandResult { stdout: "{expected}\n" }
  })
}

test "a frame past a shorter film's end is told where that film ends" with scenarios {
  message = "street: NUMBER: the frames are numbered from 0 to 1199 (see --help)\n"
  with_tool(() => {
    write_file("five.txt", five_weeks().to_text())
    expect run_command("frame 1200 --aid five.txt")
      == CommandResult { exit_code: 2, stderr: message }
  })
}

test "saving over the fitting is reported before a wrong frame, and after a wrong week"
    with scenarios {
  (command, fault) = each(
    ("frame 1200 -o d/0000.ppm", "would replace the fitting"),
    ("film d --week 6", "--week"),
    ("film d", "would replace the fitting"),
  )
  with_tool(() => {
    for name in ["d/0000.ppm", "d/1200.ppm"] { write_file(name, my_fitting) }
    result = run_command("{command} --aid d/0000.ppm")
    expect result.exit_code == 2 and result.stderr.contains(fault)
  })
}

test "film saves nothing if its fitting is kept under the first frame's name" with scenarios {
  with_tool(() => {
    write_file("d/0000.ppm", my_fitting)
    before = all_files()
    result = run_command("film d --aid d/0000.ppm --every 600 --width 16")
    expect result.exit_code == 2 and result.stdout == "" and result.stderr.contains("0000.ppm")
    expect all_files() == before
  })
}
