// Tests the fields in a text's words.
import server/scenarios { CommandResult, read_file, run_command }
import /src/main { run_job, with_tool }
import /src/report

test "a page's text with fields costs what it would if it were typed out" with scenarios {
  input = """
    paper 600 256
    notice A-1001
    page
    text 0 0 4 \{id} page \{page} of \{pages}
    page
    text 0 0 4 \{id} page \{page} of \{pages}
    end
    """
  stdout = """
     sheet      start ms    pause ms  drawn  shared  blank  page
         1         0.214           -      1       0      1  A-1001/1
         2        38.406       0.000      1       0      1  A-1001/2
    Printed 1 notice on 2 sheets in 46.598 ms, with 0 pauses.

    """
  expect run_job(input) == CommandResult { stdout }
}

test "a form's text with fields costs what it would if it were typed out" with scenarios {
  input = """
    paper 600 256
    form foot
    text 0 0 5 \{id} page \{page} of \{pages}
    end
    notice B7
    page foot
    page
    page
    end
    """
  stdout = """
     sheet      start ms    pause ms  drawn  shared  blank  page
         1         0.246           -      1       0      1  B7/1
         2        38.438       0.000      0       0      2  B7/2
         3        76.630       0.000      0       0      2  B7/3
    Printed 1 notice on 3 sheets in 84.822 ms, with 0 pauses.

    """
  expect run_job(input) == CommandResult { stdout }
}

test "other braces are printed, and so is an id that looks like a field" with scenarios {
  input = """
    paper 600 256
    notice \{page}
    page
    text 0 0 4 \{ID} \{\{page}} \{id} \{pag
    end
    """
  stdout = """
     sheet      start ms    pause ms  drawn  shared  blank  page
         1         0.231           -      1       0      1  \{page}/1
    Printed 1 notice on 1 sheet in 8.423 ms, with 0 pauses.

    """
  expect run_job(input) == CommandResult { stdout }
}

test "an id that would overhang holds its notice, and --held keeps the fields" with scenarios {
  input = """
    paper 600 256
    form foot
    text 310 0 10 \{id}
    end
    notice A-1000
    page foot
    text 310 128 10 \{id}
    end
    notice A-999
    page foot
    end
    """
  first = """
     sheet      start ms    pause ms  drawn  shared  blank  page
      held  A-1000: line 6: this mark doesn't fit on the paper
         1         0.320           -      1       0      1  A-999/1
    Printed 1 notice on 1 sheet in 8.512 ms, with 0 pauses.
    Held back 1 notice.

    """
  second = """
     sheet      start ms    pause ms  drawn  shared  blank  page
      held  A-1000: line 6: this mark doesn't fit on the paper
    Printed 0 notices on 0 sheets in 0.000 ms, with 0 pauses.
    Held back 1 notice.

    """
  with_tool(() => {
    expect run_command("--held held.job", input: input)
      == CommandResult { exit_code: 1, stdout: first }
    expect read_file("held.job") == input.cut_text("notice A-999").0
    expect run_command("held.job") == CommandResult { exit_code: 1, stdout: second }
  })
}

test "a count of pages that would overhang holds its notice" with scenarios {
  first_page = "page\ntext 550 0 10 \{pages}\n"
  input = "paper 600 256\nnotice Ten\n{first_page}{"page\n".repeat(9)}end\n"
    + "notice Nine\n{first_page}{"page\n".repeat(8)}end\n"
  stdout = """
     sheet      start ms    pause ms  drawn  shared  blank  page
      held  Ten: line 4: this mark doesn't fit on the paper
         1         0.104           -      1       0      1  Nine/1
         2        38.296       0.000      0       0      2  Nine/2
         3        76.488       0.000      0       0      2  Nine/3
         4       114.680       0.000      0       0      2  Nine/4
         5       152.872       0.000      0       0      2  Nine/5
         6       191.064       0.000      0       0      2  Nine/6
         7       229.256       0.000      0       0      2  Nine/7
         8       267.448       0.000      0       0      2  Nine/8
         9       305.640       0.000      0       0      2  Nine/9
    Printed 1 notice on 9 sheets in 313.832 ms, with 0 pauses.
    Held back 1 notice.

    """
  expect run_job(input) == CommandResult { exit_code: 1, stdout }
}

test "an overhang is found at the notice's end, unless one character is too many" with scenarios {
  input = """
    paper 600 256
    notice AB
    page
    text 550 0 10 \{id}
    page nosuch
    end
    notice CD
    page
    text 551 0 10 \{id}
    page nosuch
    end
    """
  stdout = """
     sheet      start ms    pause ms  drawn  shared  blank  page
      held  AB: line 5: no form with this name has been defined
      held  CD: line 9: this mark doesn't fit on the paper
    Printed 0 notices on 0 sheets in 0.000 ms, with 0 pauses.
    Held back 2 notices.

    """
  expect run_job(input) == CommandResult { exit_code: 1, stdout }
}

test "a form's field with no room for one character stops the job" with scenarios {
  input = """
    paper 600 256
    form foot
    text 550 0 10 \{page}
    text 551 128 10 \{page}
    end
    notice A
    page
    end
    """
  stderr = "bandplan: line 4: this mark doesn't fit on the paper\n"
  expect run_job(input) == CommandResult { exit_code: 2, stdout: report.heading, stderr }
}
