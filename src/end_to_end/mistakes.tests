// Tests which mistakes hold a notice, and which stop the job.
import server/scenarios { CommandResult, read_file, run_command }
import /src/main { run_job, small, two_notices, with_tool }
import /src/report

test "each notice with a mistake is held in its turn, and the job goes on" with scenarios {
  input = """
    paper 600 256
    notice A
    page
    text 0 0 4 Ann
    end
    notice B
    page
    text 11 0 10 Müller Zoë
    fill nonsense
    end
    notice C
    page
    text 0 0 4 Cy
    page
    text 0 0 4 Łukasz Şahin
    end
    notice D
    end
    notice E
    page
    txet 0 0 4 Eve
    end
    notice F
    page
    text 0 0 4 François
    end
    """
  stdout = """
     sheet      start ms    pause ms  drawn  shared  blank  page
         1         0.084           -      1       0      1  A/1
      held  B: line 8: this mark doesn't fit on the paper
      held  C: line 15: the font doesn't have U+0141
      held  D: line 18: a notice needs at least one page
      held  E: line 21: expected paper, form, notice, page, fill, text, image or end
         2        38.276       0.000      1       0      1  F/1
    Printed 2 notices on 2 sheets in 46.468 ms, with 0 pauses.
    Held back 4 notices.

    """
  expect run_job(input) == CommandResult { exit_code: 1, stdout }
}

test "a form feed or a carriage return around a text's words holds its notice" with scenarios {
  input = "paper 600 256\nnotice A\npage\ntext 0 0 4 Ann\u{c}\nend\n"
    + "notice B\npage\ntext 0 0 4 \u{c}Ann\nend\n"
    + "notice C\npage\ntext 0 0 4 \rAnn\nend\n"
    + "notice D\npage\ntext 0 0 4  \tAnn\t \r\nend\n"
  stdout = """
     sheet      start ms    pause ms  drawn  shared  blank  page
      held  A: line 4: the font doesn't have U+000C
      held  B: line 8: the font doesn't have U+000C
      held  C: line 12: the font doesn't have U+000D
         1         0.084           -      1       0      1  D/1
    Printed 1 notice on 1 sheet in 8.276 ms, with 0 pauses.
    Held back 3 notices.

    """
  expect run_job(input) == CommandResult { exit_code: 1, stdout }
}

test "a notice with an end in its middle is held and saved whole" with scenarios {
  input = """
    paper 600 256
    notice A
    page
    text 0 0 4 \{page} of \{pages}
    end

    # the back
    page
    end
    notice B
    page
    text 0 0 4 Pay by the
    end of May
    text 0 128 4 Bob
    end
    notice C
    page
    text 0 0 4 Ann
    end
    # between notices
    notice D
    page
    end
    end

    """
  first = """
     sheet      start ms    pause ms  drawn  shared  blank  page
      held  A: line 5: this end is in the middle of the notice
      held  B: line 13: there's more on this line than expected
         1         0.084           -      1       0      1  C/1
      held  D: line 23: this end is in the middle of the notice
    Printed 1 notice on 1 sheet in 8.276 ms, with 0 pauses.
    Held back 3 notices.

    """
  second = """
     sheet      start ms    pause ms  drawn  shared  blank  page
      held  A: line 5: this end is in the middle of the notice
      held  B: line 13: there's more on this line than expected
      held  D: line 18: this end is in the middle of the notice
    Printed 0 notices on 0 sheets in 0.000 ms, with 0 pauses.
    Held back 3 notices.

    """
  with_tool(() => {
    expect run_command("--held held.job", input: input)
      == CommandResult { exit_code: 1, stdout: first }
    expect read_file("held.job")
      == input.replace("notice C\npage\ntext 0 0 4 Ann\nend\n# between notices\n", "")
    expect run_command("held.job") == CommandResult { exit_code: 1, stdout: second }
  })
}

test "a notice that begins inside one with a mistake stops the job" with scenarios {
  input = "paper 600 256\nnotice A\npage\ntext 0 0 4 Ann\nend\n"
    + "notice B\npage\nfill nonsense\nnotice C\npage\nend\n"
  stdout = "{report.heading}     1         0.084           -      1       0      1  A/1\n"
  stderr = "bandplan: line 9: the form or notice before this has no end\n"
  expect run_job(input) == CommandResult { exit_code: 2, stdout, stderr }
}

test "a notice is printed before the line after it stops the job" with scenarios {
  input = "paper 600 256\nnotice Z\nend\npage\nend\n"
    + "notice A\npage\ntext 0 0 4 Ann\nend\nnotcie B\npage\nend\n"
  stdout = """
     sheet      start ms    pause ms  drawn  shared  blank  page
      held  Z: line 3: a notice needs at least one page
         1         0.084           -      1       0      1  A/1

    """
  stderr = "bandplan: line 10: expected paper, form, notice, page, fill, text, image or end\n"
  expect run_job(input) == CommandResult { exit_code: 2, stdout, stderr }
}

test "a notice that's cut short isn't printed" with scenarios {
  with_tool(() => {
    result = run_command(small, input: two_notices.trim_suffix("end"))
    expect result.exit_code == 2 and result.stderr.contains("stops in the middle")
    expect result.stdout.contains("first/1") and not result.stdout.contains("second")
  })
}

test "a notice that's cut short after an end in its middle isn't printed" with scenarios {
  input = "paper 600 256\nnotice A\npage\ntext 0 0 4 Ann\nend\npage\n"
  stderr = "bandplan: line 6: the job stops in the middle of a form or a notice\n"
  expect run_job(input) == CommandResult { exit_code: 2, stdout: report.heading, stderr }
}
