// Runs the real main on a simulated machine. The options are tested here, and each other subject
// has a file in end_to_end/, which uses these helpers.
import server/scenarios { CommandResult, read_file, run_command }

// The paper has four bands, which each take 1 ms to print. A band's wipe takes 0.1 ms, and each
// dot of a fill takes 1 us more.
pub const small =
  "--band-rows 1 --row-time 1000 --gap 500 --wipe-rate 1 --mark-time 0 --fill-rate 1"

pub const two_notices = """
  paper 100 4
  form frame
    fill 0 0 50 2
  end
  notice first
  page frame
    fill 0 3 100 1
  end
  notice second
  page
    fill 0 0 100 4
  page
  end
  """

pub const blank_job = "paper 600 256\nnotice A\npage\nend\n"

pub const tiny_job = "paper 9 2\nnotice a\npage\nfill 0 0 9 1\npage\nfill 8 1 1 1\nend\n"

pub const tiny_sheets = concat(["P4\n9 2\n", [0xff, 0x80, 0, 0], "P4\n9 2\n", [0, 0, 0, 0x80]])

pub fn with_tool(scene: fn()) {
  scenarios.run(main, autostart: false, files: [("job", two_notices)], scene)
}

// Runs one command on a new machine, with the job on standard input.
pub fn run_job(input: Str, options: Str = "") -> CommandResult {
  var result = CommandResult {}
  with_tool(() => result = run_command(options, input: input))
  result
}

pub fn refusal(arguments: Str, input: Str = "") -> Text {
  result = run_command(arguments, input: input)
  expect result.exit_code == 2
  result.stderr
}

test "the report has each sheet's start" with scenarios {
  stdout = """
     sheet      start ms    pause ms  drawn  shared  blank  page
         1         0.150           -      2       1      1  first/1
         2         4.650       0.000      4       0      0  second/1
         3         9.150       0.000      0       0      4  second/2
    Printed 2 notices on 3 sheets in 13.150 ms, with 0 pauses.

    """
  with_tool(() => {
    expect run_command("{small} job") == CommandResult { stdout }
    expect run_command(small, input: two_notices) == CommandResult { stdout }
  })
}

test "slow drawing makes the paper pause" with scenarios {
  stdout = """
     sheet      start ms    pause ms  drawn  shared  blank  page
         1         3.350           -      2       1      1  first/1
         2        16.150       8.300      4       0      0  second/1
         3        20.650       0.000      0       0      4  second/2
    Printed 2 notices on 3 sheets in 24.650 ms, with 1 pause (8.300 ms).

    """
  slow = small.replace("--mark-time 0", "--mark-time 3000")
  with_tool(() => { expect run_command("{slow} job") == CommandResult { stdout } })
}

test "one page that doesn't fit holds back its whole notice" with scenarios {
  stdout = """
     sheet      start ms    pause ms  drawn  shared  blank  page
         1         0.150           -      2       1      1  first/1
      held  second: page 1 needs 2 buffers
    Printed 1 notice on 1 sheet in 4.150 ms, with 0 pauses.
    Held back 1 notice.
    With 2 buffers, 1 of them would print.

    """
  with_tool(() => {
    expect run_command("{small} -b 1 job") == CommandResult { exit_code: 1, stdout }
  })
}

test "--plan shows when each band is drawn" with scenarios {
  bands = """
            band 0: form, buffer 0, due 0.150, drawn 0.000 to 0.150
            band 1: form, buffer 0, due 1.150, shared
            band 3: own, buffer 1, due 3.150, drawn 0.150 to 0.350
    """
  with_tool(() => {
    expect run_command("{small} --plan job").stdout.contains("first/1\n{bands}\n     2")
  })
}

// One band with a mark of each kind, which has to be drawn before the sheet starts.
const one_of_each = """
  paper 4000 900
  notice a
  page
    fill 0 0 3000 700
    text 0 0 100 ab
    image 0 0 200 f 1
  end
  """

// The README's sum for that band, with the defaults for the costs that aren't in `given`.
fn stated_start(given: Map<Text, Int>) -> Text {
  micros = 3 * (given.get("mark-time") else 20)
    + (4000 * 900).ceil_div(given.get("wipe-rate") else 2000)
    + (3000 * 700).ceil_div(given.get("fill-rate") else 500)
    + (1100 * 900).ceil_div(given.get("text-rate") else 100)
    + (800 * 400).ceil_div(given.get("image-rate") else 10)
  "{micros / 1000}.{(micros % 1000).zero_pad(3)}"
}

test "each stated cost decides the start, far below its default and far above" with scenarios {
  name = each("mark-time", "wipe-rate", "fill-rate", "text-rate", "image-rate")
  largest = if name == "mark-time" { 60_000_000 } else { 1_000_000_000 }
  with_tool(
    () => for value in [1, 7, 4999, largest] {
      report = run_command("--band-rows 900 --{name} {value}", input: one_of_each).stdout
      expect report.lines()[1].words().get(1) == stated_start(Map.of_pairs([(name, value)]))
    }
  )
}

test "a job or an option that can't be used" with scenarios {
  with_tool(() => {
    expect refusal("missing") == "bandplan: \"missing\": no such file or folder\n"
    expect refusal("") == "bandplan: line 1: a job begins with: paper WIDTH HEIGHT\n"
    expect refusal("", "paper 9 9\nform a\nfill 0 0 10 1")
      == "bandplan: line 3: this mark doesn't fit on the paper\n"
    expect refusal("--buffers 0 job").contains("--buffers")
    expect refusal("--band-rows 1", "paper 9 4097").contains("more than 4096 bands")
    expect refusal("--band-rows 65535", "paper 65535 9").contains("more than 2 GiB")
  })
}

test "a notice that's cut short isn't printed" with scenarios {
  with_tool(() => {
    result = run_command(small, input: two_notices.trim_suffix("end"))
    expect result.exit_code == 2 and result.stderr.contains("stops in the middle")
    expect result.stdout.contains("first/1") and not result.stdout.contains("second")
  })
}

test "names with accents are printed, and each letter costs one character" with scenarios {
  input = "paper 600 256\nnotice A\npage\ntext 10 0 10 Müller Zoë\n"
    + "text 0 128 10 \u{a0}\u{a0}€12 £§\nend\n"
  stdout = """
     sheet      start ms    pause ms  drawn  shared  blank  page
         1         0.590           -      2       0      0  A/1
    Printed 1 notice on 1 sheet in 8.782 ms, with 0 pauses.

    """
  expect run_job(input) == CommandResult { stdout }
}

test "each notice with a mistake is held in its turn, and the job goes on" with scenarios {
  input = """
    paper 600 256
    notice A
    page
    text 0 0 4 Ann
    end
    notice B
    page
    text 11 0 10 Müller Zoë
    fill nonsense
    end
    notice C
    page
    text 0 0 4 Cy
    page
    text 0 0 4 Łukasz Şahin
    end
    notice D
    end
    notice E
    page
    txet 0 0 4 Eve
    end
    notice F
    page
    text 0 0 4 François
    end
    """
  stdout = """
     sheet      start ms    pause ms  drawn  shared  blank  page
         1         0.084           -      1       0      1  A/1
      held  B: line 8: this mark doesn't fit on the paper
      held  C: line 15: the font doesn't have U+0141
      held  D: line 18: a notice needs at least one page
      held  E: line 21: expected paper, form, notice, page, fill, text, image or end
         2        38.276       0.000      1       0      1  F/1
    Printed 2 notices on 2 sheets in 46.468 ms, with 0 pauses.
    Held back 4 notices.

    """
  expect run_job(input) == CommandResult { exit_code: 1, stdout }
}

test "a notice that begins inside one with a mistake stops the job" with scenarios {
  input = "paper 600 256\nnotice A\npage\ntext 0 0 4 Ann\nend\n"
    + "notice B\npage\nfill nonsense\nnotice C\npage\nend\n"
  stdout = "{report.heading}     1         0.084           -      1       0      1  A/1\n"
  stderr = "bandplan: line 9: the form or notice before this has no end\n"
  expect run_job(input) == CommandResult { exit_code: 2, stdout, stderr }
}

test "a page's text with fields costs what it would if it were typed out" with scenarios {
  input = """
    paper 600 256
    notice A-1001
    page
    text 0 0 4 \{id} page \{page} of \{pages}
    page
    text 0 0 4 \{id} page \{page} of \{pages}
    end
    """
  stdout = """
     sheet      start ms    pause ms  drawn  shared  blank  page
         1         0.214           -      1       0      1  A-1001/1
         2        38.406       0.000      1       0      1  A-1001/2
    Printed 1 notice on 2 sheets in 46.598 ms, with 0 pauses.

    """
  expect run_job(input) == CommandResult { stdout }
}

test "a form's text with fields costs what it would if it were typed out" with scenarios {
  input = """
    paper 600 256
    form foot
    text 0 0 5 \{id} page \{page} of \{pages}
    end
    notice B7
    page foot
    page
    page
    end
    """
  stdout = """
     sheet      start ms    pause ms  drawn  shared  blank  page
         1         0.246           -      1       0      1  B7/1
         2        38.438       0.000      0       0      2  B7/2
         3        76.630       0.000      0       0      2  B7/3
    Printed 1 notice on 3 sheets in 84.822 ms, with 0 pauses.

    """
  expect run_job(input) == CommandResult { stdout }
}

test "other braces are printed, and so is an id that looks like a field" with scenarios {
  input = """
    paper 600 256
    notice \{page}
    page
    text 0 0 4 \{ID} \{\{page}} \{id} \{pag
    end
    """
  stdout = """
     sheet      start ms    pause ms  drawn  shared  blank  page
         1         0.231           -      1       0      1  \{page}/1
    Printed 1 notice on 1 sheet in 8.423 ms, with 0 pauses.

    """
  expect run_job(input) == CommandResult { stdout }
}

test "an id that would overhang holds its notice, and --held keeps the fields" with scenarios {
  input = """
    paper 600 256
    form foot
    text 310 0 10 \{id}
    end
    notice A-1000
    page foot
    text 310 128 10 \{id}
    end
    notice A-999
    page foot
    end
    """
  first = """
     sheet      start ms    pause ms  drawn  shared  blank  page
      held  A-1000: line 6: this mark doesn't fit on the paper
         1         0.320           -      1       0      1  A-999/1
    Printed 1 notice on 1 sheet in 8.512 ms, with 0 pauses.
    Held back 1 notice.

    """
  second = """
     sheet      start ms    pause ms  drawn  shared  blank  page
      held  A-1000: line 6: this mark doesn't fit on the paper
    Printed 0 notices on 0 sheets in 0.000 ms, with 0 pauses.
    Held back 1 notice.

    """
  with_tool(() => {
    expect run_command("--held held.job", input: input)
      == CommandResult { exit_code: 1, stdout: first }
    expect read_file("held.job") == input.cut_text("notice A-999").0
    expect run_command("held.job") == CommandResult { exit_code: 1, stdout: second }
  })
}

test "a count of pages that would overhang holds its notice" with scenarios {
  first_page = "page\ntext 550 0 10 \{pages}\n"
  input = "paper 600 256\nnotice Ten\n{first_page}{"page\n".repeat(9)}end\n"
    + "notice Nine\n{first_page}{"page\n".repeat(8)}end\n"
  stdout = """
     sheet      start ms    pause ms  drawn  shared  blank  page
      held  Ten: line 4: this mark doesn't fit on the paper
         1         0.104           -      1       0      1  Nine/1
         2        38.296       0.000      0       0      2  Nine/2
         3        76.488       0.000      0       0      2  Nine/3
         4       114.680       0.000      0       0      2  Nine/4
         5       152.872       0.000      0       0      2  Nine/5
         6       191.064       0.000      0       0      2  Nine/6
         7       229.256       0.000      0       0      2  Nine/7
         8       267.448       0.000      0       0      2  Nine/8
         9       305.640       0.000      0       0      2  Nine/9
    Printed 1 notice on 9 sheets in 313.832 ms, with 0 pauses.
    Held back 1 notice.

    """
  expect run_job(input) == CommandResult { exit_code: 1, stdout }
}

test "an overhang is found at the notice's end, unless one character is too many" with scenarios {
  input = """
    paper 600 256
    notice AB
    page
    text 550 0 10 \{id}
    page nosuch
    end
    notice CD
    page
    text 551 0 10 \{id}
    page nosuch
    end
    """
  stdout = """
     sheet      start ms    pause ms  drawn  shared  blank  page
      held  AB: line 5: no form with this name has been defined
      held  CD: line 9: this mark doesn't fit on the paper
    Printed 0 notices on 0 sheets in 0.000 ms, with 0 pauses.
    Held back 2 notices.

    """
  expect run_job(input) == CommandResult { exit_code: 1, stdout }
}

test "a form's field with no room for one character stops the job" with scenarios {
  input = """
    paper 600 256
    form foot
    text 550 0 10 \{page}
    text 551 128 10 \{page}
    end
    notice A
    page
    end
    """
  stderr = "bandplan: line 4: this mark doesn't fit on the paper\n"
  expect run_job(input) == CommandResult { exit_code: 2, stdout: report.heading, stderr }
}

test "a form feed or a carriage return around a text's words holds its notice" with scenarios {
  input = "paper 600 256\nnotice A\npage\ntext 0 0 4 Ann\u{c}\nend\n"
    + "notice B\npage\ntext 0 0 4 \u{c}Ann\nend\n"
    + "notice C\npage\ntext 0 0 4 \rAnn\nend\n"
    + "notice D\npage\ntext 0 0 4  \tAnn\t \r\nend\n"
  stdout = """
     sheet      start ms    pause ms  drawn  shared  blank  page
      held  A: line 4: the font doesn't have U+000C
      held  B: line 8: the font doesn't have U+000C
      held  C: line 12: the font doesn't have U+000D
         1         0.084           -      1       0      1  D/1
    Printed 1 notice on 1 sheet in 8.276 ms, with 0 pauses.
    Held back 3 notices.

    """
  expect run_job(input) == CommandResult { exit_code: 1, stdout }
}

test "a notice with an end in its middle is held and saved whole" with scenarios {
  input = """
    paper 600 256
    notice A
    page
    text 0 0 4 \{page} of \{pages}
    end

    # the back
    page
    end
    notice B
    page
    text 0 0 4 Pay by the
    end of May
    text 0 128 4 Bob
    end
    notice C
    page
    text 0 0 4 Ann
    end
    # between notices
    notice D
    page
    end
    end

    """
  first = """
     sheet      start ms    pause ms  drawn  shared  blank  page
      held  A: line 5: this end is in the middle of the notice
      held  B: line 13: there's more on this line than expected
         1         0.084           -      1       0      1  C/1
      held  D: line 23: this end is in the middle of the notice
    Printed 1 notice on 1 sheet in 8.276 ms, with 0 pauses.
    Held back 3 notices.

    """
  second = """
     sheet      start ms    pause ms  drawn  shared  blank  page
      held  A: line 5: this end is in the middle of the notice
      held  B: line 13: there's more on this line than expected
      held  D: line 18: this end is in the middle of the notice
    Printed 0 notices on 0 sheets in 0.000 ms, with 0 pauses.
    Held back 3 notices.

    """
  with_tool(() => {
    expect run_command("--held held.job", input: input)
      == CommandResult { exit_code: 1, stdout: first }
    expect read_file("held.job")
      == input.replace("notice C\npage\ntext 0 0 4 Ann\nend\n# between notices\n", "")
    expect run_command("held.job") == CommandResult { exit_code: 1, stdout: second }
  })
}

test "a notice is printed before the line after it stops the job" with scenarios {
  input = "paper 600 256\nnotice Z\nend\npage\nend\n"
    + "notice A\npage\ntext 0 0 4 Ann\nend\nnotcie B\npage\nend\n"
  stdout = """
     sheet      start ms    pause ms  drawn  shared  blank  page
      held  Z: line 3: a notice needs at least one page
         1         0.084           -      1       0      1  A/1

    """
  stderr = "bandplan: line 10: expected paper, form, notice, page, fill, text, image or end\n"
  expect run_job(input) == CommandResult { exit_code: 2, stdout, stderr }
}

test "a notice that's cut short after an end in its middle isn't printed" with scenarios {
  input = "paper 600 256\nnotice A\npage\ntext 0 0 4 Ann\nend\npage\n"
  stderr = "bandplan: line 6: the job stops in the middle of a form or a notice\n"
  expect run_job(input) == CommandResult { exit_code: 2, stdout: report.heading, stderr }
}

test "a form's bar code is drawn in one band, and shared by the rest" with scenarios {
  input = "paper 4960 7016\nform f\nimage 400 1280 128{" a5c3a5c3".repeat(16)}\nend\n"
    + "notice N\npage f\nend\n"
  stdout = """
     sheet      start ms    pause ms  drawn  shared  blank  page
         1        11.807           -      1      15     39  N/1
    Printed 1 notice on 1 sheet in 236.319 ms, with 0 pauses.

    """
  expect run_job(input) == CommandResult { stdout }
  expect run_job(input, "--buffers 1") == CommandResult { stdout }
}

test "an image's bands are shared if all of their rows are the same" with scenarios {
  input = "paper 96 16\nform f\nimage 0 0 1 a5 c3 a5 ff a5 c3 a5 ff a5 c3 a5 ff a5 c3 a5 fe\nend\n"
    + "notice N\npage f\nend\n"
  stdout = """
     sheet      start ms    pause ms  drawn  shared  blank  page
         1         0.025           -      2       2      0  N/1
    Printed 1 notice on 1 sheet in 0.537 ms, with 0 pauses.

    """
  expect run_job(input, "--band-rows 4") == CommandResult { stdout }
}

test "an image's band isn't shared if it has a field in it" with scenarios {
  input = "paper 600 512\nform f\nimage 0 0 64 a5 c3 a5 c3 a5 c3 a5 c3\ntext 0 400 4 \{id}\nend\n"
    + "notice A\npage f\nend\nnotice B\npage f\nend\n"
  stdout = """
     sheet      start ms    pause ms  drawn  shared  blank  page
         1         6.613           -      2       2      0  A/1
         2        52.997       0.000      1       3      0  B/1
    Printed 2 notices on 2 sheets in 69.381 ms, with 0 pauses.

    """
  expect run_job(input, "--buffers 2") == CommandResult { stdout }
}

// The top image's first band comes back, and is the costliest. But keeping it would take one of the
// three buffers that the small images need.
test "a page isn't held because more of its bands could be shared" with scenarios {
  var input = "paper 4960 7016\nform f\nimage 0 0 128 111111111 222222222 111111111\n"
  for band in 30..39 { input.add("image 0 {128 * band} 128 fff{band % 3}\n") }
  input.add("end\nnotice N\npage f\nend\n")
  stdout = """
     sheet      start ms    pause ms  drawn  shared  blank  page
      held  N: page 1 needs 3 buffers
    Printed 0 notices on 0 sheets in 0.000 ms, with 0 pauses.
    Held back 1 notice.
    With 3 buffers, 1 of them would print.

    """
  with_tool(() => {
    expect run_command("--buffers 3", input: input).exit_code == 0
    expect run_command("--buffers 2", input: input) == CommandResult { exit_code: 1, stdout }
  })
}

test "--plan shows a heavy band drawn ahead, and the pause for it" with scenarios {
  page = "page\nfill 0 0 8 640\nimage 0 640 128 f\n"
  input = "paper 600 768\nnotice A\n{page}{page}end\n"
  stdout = """
     sheet      start ms    pause ms  drawn  shared  blank  page
         1        57.589           -      6       0      0  A/1
            band 0: own, buffer 0, due 57.589, drawn 0.000 to 0.062
            band 1: own, buffer 1, due 61.685, drawn 0.062 to 0.124
            band 2: own, buffer 0, due 65.781, drawn 65.719 to 65.781
            band 3: own, buffer 1, due 69.877, drawn 65.781 to 65.843
            band 4: own, buffer 0, due 73.973, drawn 69.877 to 69.939
            band 5: own, buffer 2, due 78.069, drawn 0.124 to 65.719
         2       139.630      27.465      6       0      0  A/2
            band 0: own, buffer 1, due 139.630, drawn 73.973 to 74.035
            band 1: own, buffer 0, due 143.726, drawn 78.069 to 78.131
            band 2: own, buffer 1, due 147.822, drawn 147.760 to 147.822
            band 3: own, buffer 0, due 151.918, drawn 147.822 to 147.884
            band 4: own, buffer 1, due 156.014, drawn 151.918 to 151.980
            band 5: own, buffer 2, due 160.110, drawn 82.165 to 147.760
    Printed 1 notice on 2 sheets in 164.206 ms, with 1 pause (27.465 ms).

    """
  expect run_job(input, "--plan --buffers 3 --image-rate 1") == CommandResult { stdout }
}

test "every setting shows in the plan" with scenarios {
  options = "--plan --band-rows 10 --row-time 50 --gap 7 --mark-time 3"
    + " --wipe-rate 7 --fill-rate 3 --text-rate 2 --image-rate 5"
  input = "\u{feff}paper 100 25\r\nnotice A\r\npage\r\nfill 0 0 10 10 8\r\ntext 0 5 1 ab\r\n"
    + "image 0 23 1 f 1\r\npage\r\nend"
  stdout = """
     sheet      start ms    pause ms  drawn  shared  blank  page
         1         0.211           -      3       0      0  A/1
            band 0: own, buffer 0, due 0.211, drawn 0.000 to 0.211
            band 1: own, buffer 1, due 0.711, drawn 0.211 to 0.379
            band 2: own, buffer 2, due 1.211, drawn 0.379 to 0.527
         2         1.468       0.000      0       0      3  A/2
    Printed 1 notice on 2 sheets in 2.718 ms, with 0 pauses.

    """
  expect run_job(input, options) == CommandResult { stdout }
}

test "two forms that take turns are each drawn once" with scenarios {
  input = """
    paper 600 256
    form front
    image 0 0 128 f
    end
    form back
    image 0 128 128 1
    end
    notice A
    page front
    page back
    end
    notice B
    page front
    page back
    end

    """
  stdout = """
     sheet      start ms    pause ms  drawn  shared  blank  page
         1         6.613           -      1       0      1  A/1
         2        44.805       0.000      1       0      1  A/2
         3        82.997       0.000      0       1      1  B/1
         4       121.189       0.000      0       1      1  B/2
    Printed 2 notices on 4 sheets in 129.381 ms, with 0 pauses.

    """
  expect run_job(input) == CommandResult { stdout }
}

test "each page that doesn't fit is listed" with scenarios {
  input = "paper 600 512\nnotice A\npage\nimage 0 0 128 f f f\npage\npage\nfill 0 0 600 256\nend\n"
  stdout = """
     sheet      start ms    pause ms  drawn  shared  blank  page
      held  A: page 1 needs 3 buffers
      held  A: page 3 needs 2 buffers
    Printed 0 notices on 0 sheets in 0.000 ms, with 0 pauses.
    Held back 1 notice.
    With 3 buffers, 1 of them would print.

    """
  expect run_job(input, "--buffers 1") == CommandResult { exit_code: 1, stdout }
}

test "a page with too many bands is refused before the report begins" with scenarios {
  input = "paper 9 4097\nnotice A\npage\nend\n"
  stderr = "bandplan: a page can't have more than 4096 bands, so raise --band-rows\n"
  expect run_job(input, "--band-rows 1") == CommandResult { exit_code: 2, stderr }
}
