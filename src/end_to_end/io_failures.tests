// Tests what's printed, saved and said when a file or the report can't be read or written.
import server/scenarios { CommandResult, read_file, read_file_bytes, run_command, start_command }
import /src/main { blank_job, tiny_job, tiny_sheets, two_notices, with_tool }

// These sheets are too large to wait in memory, so a write can fail between them.
const large_notices = two_notices.replace("paper 100 4", "paper 8000 100")

const large_sheet_bytes = "P4\n8000 100\n".size + 100_000

// This is too large to wait in memory, so it's written while the job is running.
const long_comment = "#{"x".repeat(100_000)}\n"

test "a report that nobody reads stops the job" with scenarios {
  with_tool(() => {
    process = start_command("job")
    process.close_output()
    expect process.wait_for_exit(1m) == 3
  })
}

test "a report that breaks off says how many sheets were printed" with scenarios {
  with_tool(() => {
    process = start_command("")
    process.type_text("paper 9 9\n")
    scenarios.wait_for(1m, () => not process.stdout().is_empty())
    process.close_output()
    process.type_text("notice a\npage\npage\nend\nnotice b\n")
    expect process.wait_for_exit(1m) == 3 and process.stderr().contains("printed 2 sheets")
  })
}

test "nothing is printed or saved if --out can't be begun" with scenarios {
  with_tool(() => {
    result = run_command("--out nowhere/sheets.pbm --held held.job", input: blank_job)
    expect result.exit_code == 3 and result.stdout == "" and read_file("held.job") is none
    expect result.stderr.starts_with("bandplan: the sheets weren't saved: ")
  })
}

test "--out has all of a notice's sheets or none, whatever befalls the disk" with scenarios {
  with_tool(() => {
    scenarios.write_file("sheets", "an earlier job's sheets")
    scenarios.write_file("job", large_notices.replace("end\nnotice second\n", ""))
    scenarios.check_all_or_nothing("--band-rows 25 --out sheets job")
  })
}

test "--out has the whole notices that were printed, whichever read or write fails" with scenarios {
  with_tool(() => {
    scenarios.write_file("job", large_notices)
    var result = CommandResult {}
    simulate(only: [:error], () => result = run_command("--band-rows 25 --out sheets job"))
    size = read_file_bytes("sheets")?.size else 0
    (saved, reported) = (size / large_sheet_bytes, result.stdout.count("/"))
    expect size % large_sheet_bytes == 0 and [0, 1, 3].has(saved)

    // A notice is printed before it's reported, so this many are printed if the report breaks off.
    printed = if result.stdout.is_empty() { 0 } else if reported == 0 { 1 } else { 3 }
    if result.stderr.contains("the sheets weren't saved") {
      expect result.exit_code == 3 and saved == 0
    } else if result.stderr.contains("the sheets may not have been saved") {
      expect result.exit_code == 3 and [0, reported, printed].has(saved)

      // If the job had stopped early as well, that's said too.
      has_stopped = not result.stdout.contains("Printed")
      expect has_stopped == ["\"job\"", "the report"].any(words => result.stderr.contains(words))
    } else if result.stderr.contains("the report is incomplete") {
      expect result.exit_code == 3 and saved == printed
      expect result.stderr.contains("printed {saved} sheet")
    } else {
      expect saved == reported and result.exit_code == if result.stderr.is_empty() { 0 } else { 2 }
    }
  })
}

test "the job is only blamed for its own failures, and --out for its own" with scenarios {
  with_tool(() => {
    scenarios.write_file("sheets", "an earlier job's sheets")
    var result = CommandResult {}
    simulate(only: [:error], () => result = run_command("--out sheets job"))
    if result.stderr.contains("\"sheets\"") {
      expect result.exit_code == 3
    } else if result.stderr.contains("\"job\"") {
      expect result.exit_code == 2 and not result.stderr.contains("sheets")
    }
  })
}

test "a save that fails at its last sync doesn't deny that it replaced the file" with scenarios {
  with_tool(() => {
    var result = CommandResult {}
    simulate(only: [:error], () => { result = run_command("--out sheets", input: tiny_job) })

    if read_file_bytes("sheets") == tiny_sheets { expect not result.stderr.contains("weren't") }
  })
}

test "a save that fails doesn't hide a mistake in the job" with scenarios {
  with_tool(() => {
    scenarios.main_host().edit_disk(disk => disk.free_bytes = 0)
    result = run_command("--out sheets", input: "{tiny_job}oops")
    expect result.exit_code == 3 and result.stderr.contains("the disk is full")
    expect result.stderr.contains("line 8")
  })
}

test "nothing is printed if --held can't be begun" with scenarios {
  with_tool(() => {
    scenarios.write_file("sheets", "yesterday's")
    result = run_command("--out sheets --held nowhere/held job")
    expect result.exit_code == 3 and result.stdout == "" and read_file("sheets") == "yesterday's"
    expect result.stderr.starts_with("bandplan: the held notices weren't saved: ")
  })
}

test "--held is replaced in one step, whatever befalls the disk" with scenarios {
  with_tool(() => {
    scenarios.write_file("held", "yesterday's")
    scenarios.write_file(
      "job",
      two_notices.replace("frame\n  fill 0 0 50", "frame\n{long_comment}fill 0 0 50"),
    )
    scenarios.check_all_or_nothing("--held held job")
    expect read_file("held")?.contains(long_comment) == true
  })
}

// The smaller size fails as the file is finished, and the larger while the job is running.
test "--out has the printed sheets when --held fills the disk" with scenarios {
  faulty = "notice b\n#{"x".repeat(each(2000, 300_000))}\nend\n"
  with_tool(() => {
    scenarios.write_file("held", "yesterday's")
    scenarios.main_host().edit_disk(disk => disk.free_bytes = 1000)
    result = run_command("--out sheets --held held", input: "{tiny_job}{faulty}")
    expect result.exit_code == 3 and result.stderr.starts_with("bandplan: the held notices ")
    expect read_file_bytes("sheets") == tiny_sheets and read_file("held") == "yesterday's"
  })
}

test "--out is emptied by a whole job that prints nothing, even if --held fails" with scenarios {
  with_tool(() => {
    scenarios.write_file("sheets", "yesterday's")
    scenarios.main_host().edit_disk(disk => disk.free_bytes = 0)
    expect run_command("--out sheets --held held", input: "paper 9 9\nnotice a\nend").exit_code == 3
    expect read_file("sheets") == ""
  })
}

test "each file has what was finished, or the error says so, whichever call fails" with scenarios {
  (paper, good, faulty) = ("paper 8 1\n", "notice a\npage\nend\n", "notice b\n{long_comment}end\n")
  sheet = "P4\n8 1\n\u{0}"
  with_tool(() => {
    for name in ["sheets", "held"] { scenarios.write_file(name, "old") }
    scenarios.write_file("job", "{paper}{good}{faulty}{good}")
    var result = CommandResult {}
    simulate(only: [:error], () => result = run_command("--out sheets --held held job"))
    (stdout, stderr) = (result.stdout, result.stderr)

    // A notice is finished before it's reported, so there's one more if the report breaks off.
    reported = stdout.count("a/1") + stdout.count("held  b")
    is_cut = stderr.contains("the report is incomplete") and not stdout.is_empty()
    finished = min(reported + Int(is_cut), 3)
    expected = [
      ("sheets", "the sheets", ["old", sheet, sheet, "{sheet}{sheet}"][finished]),
      ("held", "the held notices", ["old", paper, "{paper}{faulty}", "{paper}{faulty}"][finished]),
    ]
    for (name, words, contents) in expected {
      found = read_file(name)
      if stderr.contains("{words} weren't saved") {
        expect result.exit_code == 3 and found == "old"
      } else if stderr.contains("{words} may not have been saved") {
        expect result.exit_code == 3 and (found == "old" or found == contents)
      } else {
        expect found == contents
      }
    }

    if stderr.is_empty() { expect result.exit_code == 1 and finished == 3 }
  })
}
