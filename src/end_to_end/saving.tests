// Tests what --out and --held save, and which files they refuse.
import server/scenarios { CommandResult, read_file, read_file_bytes, run_command }
import /src/main { blank_job, refusal, small, tiny_job, tiny_sheets, two_notices, with_tool }
import /src/report

const day_job = """
  paper 600 512
  # January's run
  form head
  text 0 0 4 Revenue
  end

  notice A
  page head
  end
  notice B
  # a picture
  page
  image 0 0 128 f f f
  end
  notice C
  page
  image 0 0 128 f f f
  page haed
  end
  notice D
  page head
  fill 0 128 600 10
  end

  """

test "--out saves each sheet as a picture" with scenarios {
  with_tool(() => {
    expect run_command("{small} --out sheets", input: tiny_job).exit_code == 0
    expect read_file_bytes("sheets") == tiny_sheets
  })
}

test "--out has the sheets that were printed before a mistake in the job" with scenarios {
  with_tool(() => {
    expect run_command("--out sheets", input: "{tiny_job}notice b\npage\noops").exit_code == 2
    expect read_file_bytes("sheets") == tiny_sheets
  })
}

test "--held saves a job to run again, and is replaced when nothing is held" with scenarios {
  first = """
     sheet      start ms    pause ms  drawn  shared  blank  page
         1         0.119           -      1       0      3  A/1
      held  B: page 1 needs 3 buffers
      held  C: line 18: no form with this name has been defined
      held  D: page 1 needs 2 buffers
    Printed 1 notice on 1 sheet in 16.503 ms, with 0 pauses.
    Held back 3 notices.
    With 3 buffers, 2 of them would print.

    """
  second = """
     sheet      start ms    pause ms  drawn  shared  blank  page
         1        11.647           -      3       0      1  B/1
      held  C: line 13: no form with this name has been defined
         2        58.031       0.000      2       0      2  D/1
    Printed 2 notices on 2 sheets in 74.415 ms, with 0 pauses.
    Held back 1 notice.

    """
  third = """
     sheet      start ms    pause ms  drawn  shared  blank  page
         1         0.119           -      1       0      3  A/1
    Printed 1 notice on 1 sheet in 16.503 ms, with 0 pauses.

    """
  fourth = "{report.heading}Printed 0 notices on 0 sheets in 0.000 ms, with 0 pauses.\n"
  forms = "paper 600 512\nform head\ntext 0 0 4 Revenue\nend\n"
  with_tool(() => {
    scenarios.write_file("day.job", day_job)
    expect run_command("--buffers 1 --held held.job day.job")
      == CommandResult { exit_code: 1, stdout: first }
    expect run_command("--buffers 3 held.job") == CommandResult { exit_code: 1, stdout: second }
    expect run_command("--held held.job", input: "{forms}notice A\npage head\nend\n")
      == CommandResult { stdout: third }
    expect read_file("held.job") == forms
    expect run_command("held.job") == CommandResult { stdout: fourth }
  })
}

test "--held has each line byte for byte, and none from outside a form or a notice" with scenarios {
  paper = "\u{feff} paper 9  9\r\n"
  first = concat(["notice a\r\n\n\t# ", [0xff], "\npage f\r\r\nend \n"])
  form = "form f\n\r\n# inside\nend\r\n"
  last = "notice c\nend c"
  input = concat([paper, "# outside\n", first, "\n", form, "notice b\n#\npage f\nend\n#\n", last])
  with_tool(() => {
    expect run_command("--held held", input: input).exit_code == 1
    expect read_file_bytes("held") == concat([paper, first, form, last])
  })
}

test "--held has what was finished when the job stops, if any notice was" with scenarios {
  start = "paper 9 9\nform f\nend\n"
  stop = each("oops", "form g\nfill 0 0 1 1", "notice z\npage", "notice z\noops\nform g\nend")
  with_tool(() => {
    scenarios.write_file("held", "yesterday's")
    expect run_command("--held held", input: "{start}{stop}").exit_code == 2
    expect read_file("held") == "yesterday's"

    finished = "{start}notice a\nend\nform h\nend\n"
    expect run_command("--held held", input: "{finished}{stop}").exit_code == 2
    expect read_file("held") == finished

    expect run_command("--held held", input: "{start}notice a\npage\nend\n{stop}").exit_code == 2
    expect read_file("held") == start
  })
}

test "--held is replaced by a job with no notices" with scenarios {
  with_tool(() => {
    scenarios.write_file("held", "yesterday's")
    expect run_command("--held held", input: "\u{feff}# Nothing\npaper 9 9\n\n").exit_code == 0
    expect read_file("held") == "paper 9 9\n"
  })
}

test "--out doesn't destroy a file for nothing" with scenarios {
  with_tool(() => {
    expect refusal("--out job job") == "bandplan: --out is the job itself\n"
    expect refusal("--out job missing").contains("no such file")
    expect read_file("job") == two_notices
    expect run_command("--out nowhere/sheets job").exit_code == 3
  })
}

test "--out can't be the job under another name" with scenarios {
  with_tool(() => {
    scenarios.write_file("job", blank_job)
    expect run_command("--out ./job job")
      == CommandResult { exit_code: 2, stderr: "bandplan: --out is the job itself\n" }
    expect read_file("job") == blank_job
  })
}

test "--held can't be the job, or the same file as --out" with scenarios {
  input = "paper 600 256\nnotice A\npage\nend\n"
  with_tool(() => {
    expect run_command("--out new --held ./new", input: input)
      == CommandResult { exit_code: 2, stderr: "bandplan: --held is the same file as --out\n" }
    expect refusal("--held ./job job") == "bandplan: --held is the job itself\n"
    expect refusal("--out job --held job job").contains("--held")
    expect read_file("new") is none and read_file("job") == two_notices
  })
}
