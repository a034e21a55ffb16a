import random
import server/scenarios { CommandResult, read_file, read_file_bytes, run_command, write_file }
import ./fitting { five_weeks_text, sudden }
import ./main { all_files, is_ppm, with_tool }

test "film saves the chosen frames, each as frame would paint it" with scenarios {
  with_tool(() => {
    expect run_command("film out/walk --week 4 --every 100 --width 64") == CommandResult {}
    for number in ["0720", "0820", "0920"] { expect is_ppm("out/walk/{number}.ppm", 64, 36) }
    expect read_file_bytes("out/walk/0721.ppm") is none
    expect run_command("frame 820 --width 64 -o a.ppm") == CommandResult {}
    expect read_file_bytes("a.ppm") == read_file_bytes("out/walk/0820.ppm")
  })
}

test "film replaces frames of the same name, and leaves other files alone" with scenarios {
  with_tool(() => {
    for name in ["0000.ppm", "0001.ppm", "notes.txt"] { write_file("out/{name}", "old") }
    expect run_command("film out --week 1 --every 240 --width 16") == CommandResult {}
    expect is_ppm("out/0000.ppm", 16, 9)
    for name in ["0001.ppm", "notes.txt"] { expect read_file("out/{name}") == "old" }
  })
}

test "film stops with 1 if it can't make its folder, or can't save a frame" with scenarios {
  in_the_way = each("out", "out/0001.ppm/keep")
  with_tool(() => {
    write_file(in_the_way, "old")
    result = run_command("film out --week 1 --width 16")
    expect result.exit_code == 1 and result.stderr.starts_with("street: ")
    expect read_file(in_the_way) == "old"
  })
}

test "a shorter film is refused by a folder that has the old one's ending" with scenarios {
  with_tool(() => {
    write_file("five.txt", five_weeks_text)
    for name in ["1199.ppm", "1200.ppm", "1679.ppm", "2000.txt", "12000.ppm"] {
      write_file("d/{name}", "old")
    }

    result = run_command("film d --aid five.txt --week 1 --every 120 --width 16")
    expect result.exit_code == 2 and result.stdout == "" and result.stderr.contains("1200.ppm")
    expect run_command("film d --week 1 --every 120 --width 16") == CommandResult {}
  })
}

// None of these is a frame's name, though each has a number past the end of any film.
const other_names = [
  "02400.ppm", "24000.ppm", "+2400.ppm", "2e10.ppm", "2400.PPM", "2400.ppm~", "2400.ppm.ppm",
  "2400.txt", "2400", ".2400.ppm", "a2400.ppm", "older/2400.ppm",
]

test "film leaves no frame after its ending, or else names the first and changes nothing"
    with scenarios {
  set_time_limit(120s)
  weeks = each(5, 7, 10)
  end = weeks * 240
  var dice = random.new(weeks * 100 + each(0..12))
  old_frames =
    [0, end - 1, end, end + 1, end + dice.below(5000), 9999].filter(_ => dice.below(3) == 0)
  part = ["--every 700", "--week 1 --every 240", "--week {weeks} --every 239"][dice.below(3)]
  with_tool(() => {
    write_file("fit.txt", sudden(weeks).to_text())
    for name in other_names { write_file("d/{name}", "mine") }
    for number in old_frames { write_file("d/{number.zero_pad(4)}.ppm", "old") }
    before = all_files()
    result = run_command("film d --aid fit.txt --width 16 {part}")
    if old_frames.filter(number => number >= end).min() is some(first) {
      expect result.exit_code == 2 and result.stderr.contains("d/{first}.ppm")
      expect all_files() == before
    } else {
      expect result == CommandResult {} and all_files() != before
      expect other_names.all(name => read_file("d/{name}") == "mine")
    }
  })
}
