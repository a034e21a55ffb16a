import file_details
import system { FakeDisk }
import server/scenarios { CommandResult, main_host, read_file, run_command, write_file }
import ./fitting { five_weeks, five_weeks_text }
import ./main { all_files, is_ppm, with_tool }

test "a file that can't be saved is reported" with scenarios {
  with_tool(() => {
    result = run_command("frame 0 -o missing/a.ppm")
    expect result.exit_code == 1 and result.stderr.contains("no such file or folder")
  })
}

test "a picture or a soundtrack isn't saved over its fitting" with scenarios {
  command =
    each("sheet --aid mine.txt --width 64 -o mine.txt", "sound --aid mine.txt -o ./mine.txt")
  with_tool(() => {
    write_file("mine.txt", five_weeks_text)
    result = run_command(command)
    expect result.exit_code == 2 and result.stdout == "" and result.stderr.contains("mine.txt")
    expect run_command("aid --aid mine.txt").stdout == five_weeks().to_text()
  })
}

// The fitting is d/mine.txt, and `name` is a link to it.
fn link_to_fitting(name: Path, is_hard: Bool) {
  main_host().edit_disk(disk => with Fs, Disk, FileInfo, FileControl = edit disk {
    (if is_hard {
      file_details.make_hard_link("d/mine.txt", name)
    } else {
      file_details.make_symlink("/here/d/mine.txt", name)
    }) catch e {
      panic("{e}")
    }
  })
}

test "no command saves over its fitting, by any name for either" with scenarios {
  set_time_limit(120s)
  command = each("frame 0 --width 16", "sheet --width 16", "sheet --at 9 --width 16", "sound")
  names = ["d/mine.txt", "./d/../d/mine.txt", "/here/d/mine.txt", "soft", "hard"]
  name = each(names)
  with_tool(() => {
    write_file("d/mine.txt", five_weeks_text)
    link_to_fitting("soft", is_hard: false)
    link_to_fitting("hard", is_hard: true)
    before = all_files()
    for (aid, out) in [("d/mine.txt", name), (name, "d/mine.txt")] {
      result = run_command("{command} --aid {aid} -o {out}")
      expect result.exit_code == 2 and result.stdout == "" and result.stderr.contains(out)
      expect all_files() == before
    }
  })
}

test "film saves nothing if its fitting is kept under the first frame's name" with scenarios {
  with_tool(() => {
    write_file("d/0000.ppm", five_weeks_text)
    before = all_files()
    result = run_command("film d --aid d/0000.ppm --every 600 --width 16")
    expect result.exit_code == 2 and result.stdout == "" and result.stderr.contains("0000.ppm")
    expect all_files() == before
  })
}

test "film saves no frame at all if one of them would be its fitting" with scenarios {
  set_time_limit(120s)
  frame = each("0000.ppm", "1100.ppm")
  aid = each("d/{frame}", "d/mine.txt")
  is_hard = each(true, false)
  with_tool(() => {
    write_file("d/mine.txt", five_weeks_text)
    link_to_fitting("d/{frame}", is_hard)
    before = all_files()
    result = run_command("film d --aid {aid} --every 100 --width 16")
    expect result.exit_code == 2 and result.stdout == "" and result.stderr.contains(frame)
    expect all_files() == before
  })
}

test "a copy of the fitting is replaced, and a fitting among the frames is left alone"
    with scenarios {
  command = each("frame 0 -o d/0000.ppm", "film d --week 1 --every 240")
  with_tool(() => {
    for name in ["d/0000.ppm", "d/0001.ppm"] { write_file(name, five_weeks_text) }
    expect run_command("{command} --aid d/0001.ppm --width 16") == CommandResult {}
    expect is_ppm("d/0000.ppm", 16, 9) and read_file("d/0001.ppm") == five_weeks_text
  })
}

test "saving over the fitting is reported before a wrong frame, and after a wrong week"
    with scenarios {
  (command, fault) = each(
    ("frame 1200 -o d/0000.ppm", "would replace the fitting"),
    ("film d --week 6", "--week"),
    ("film d", "would replace the fitting"),
  )
  with_tool(() => {
    for name in ["d/0000.ppm", "d/1200.ppm"] { write_file(name, five_weeks_text) }
    result = run_command("{command} --aid d/0000.ppm")
    expect result.exit_code == 2 and result.stderr.contains(fault)
  })
}
