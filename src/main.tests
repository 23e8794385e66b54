// Runs the real main on a simulated machine. The options are tested here, and each other subject
// has a file in end_to_end/, which uses these helpers.
import server/scenarios { CommandResult, run_command }

// The paper has four bands, which each take 1 ms to print. A band's wipe takes 0.1 ms, and each
// dot of a fill takes 1 us more.
pub const small =
  "--band-rows 1 --row-time 1000 --gap 500 --wipe-rate 1 --mark-time 0 --fill-rate 1"

pub const two_notices = """
  paper 100 4
  form frame
    fill 0 0 50 2
  end
  notice first
  page frame
    fill 0 3 100 1
  end
  notice second
  page
    fill 0 0 100 4
  page
  end
  """

pub const blank_job = "paper 600 256\nnotice A\npage\nend\n"

pub const tiny_job = "paper 9 2\nnotice a\npage\nfill 0 0 9 1\npage\nfill 8 1 1 1\nend\n"

pub const tiny_sheets = concat(["P4\n9 2\n", [0xff, 0x80, 0, 0], "P4\n9 2\n", [0, 0, 0, 0x80]])

pub fn with_tool(scene: fn()) {
  scenarios.run(main, autostart: false, files: [("job", two_notices)], scene)
}

// Runs one command on a new machine, with the job on standard input.
pub fn run_job(input: Str, options: Str = "") -> CommandResult {
  var result = CommandResult {}
  with_tool(() => result = run_command(options, input: input))
  result
}

pub fn refusal(arguments: Str, input: Str = "") -> Text {
  result = run_command(arguments, input: input)
  expect result.exit_code == 2
  result.stderr
}

test "the report has each sheet's start" with scenarios {
  stdout = """
     sheet      start ms    pause ms  drawn  shared  blank  page
         1         0.150           -      2       1      1  first/1
         2         4.650       0.000      4       0      0  second/1
         3         9.150       0.000      0       0      4  second/2
    Printed 2 notices on 3 sheets in 13.150 ms, with 0 pauses.

    """
  with_tool(() => {
    expect run_command("{small} job") == CommandResult { stdout }
    expect run_command(small, input: two_notices) == CommandResult { stdout }
  })
}

test "slow drawing makes the paper pause" with scenarios {
  stdout = """
     sheet      start ms    pause ms  drawn  shared  blank  page
         1         3.350           -      2       1      1  first/1
         2        16.150       8.300      4       0      0  second/1
         3        20.650       0.000      0       0      4  second/2
    Printed 2 notices on 3 sheets in 24.650 ms, with 1 pause (8.300 ms).

    """
  slow = small.replace("--mark-time 0", "--mark-time 3000")
  with_tool(() => { expect run_command("{slow} job") == CommandResult { stdout } })
}

test "one page that doesn't fit holds back its whole notice" with scenarios {
  stdout = """
     sheet      start ms    pause ms  drawn  shared  blank  page
         1         0.150           -      2       1      1  first/1
      held  second: page 1 needs 2 buffers
    Printed 1 notice on 1 sheet in 4.150 ms, with 0 pauses.
    Held back 1 notice.
    With 2 buffers, 1 of them would print.

    """
  with_tool(() => {
    expect run_command("{small} -b 1 job") == CommandResult { exit_code: 1, stdout }
  })
}

test "--plan shows when each band is drawn" with scenarios {
  bands = """
            band 0: form, buffer 0, due 0.150, drawn 0.000 to 0.150
            band 1: form, buffer 0, due 1.150, shared
            band 3: own, buffer 1, due 3.150, drawn 0.150 to 0.350
    """
  with_tool(() => {
    expect run_command("{small} --plan job").stdout.contains("first/1\n{bands}\n     2")
  })
}

// One band with a mark of each kind, which has to be drawn before the sheet starts.
const one_of_each = """
  paper 4000 900
  notice a
  page
    fill 0 0 3000 700
    text 0 0 100 ab
    image 0 0 200 f 1
  end
  """

// The README's sum for that band, with the defaults for the costs that aren't in `given`.
fn stated_start(given: Map<Text, Int>) -> Text {
  micros = 3 * (given.get("mark-time") else 20)
    + (4000 * 900).ceil_div(given.get("wipe-rate") else 2000)
    + (3000 * 700).ceil_div(given.get("fill-rate") else 500)
    + (1100 * 900).ceil_div(given.get("text-rate") else 100)
    + (800 * 400).ceil_div(given.get("image-rate") else 10)
  "{micros / 1000}.{(micros % 1000).zero_pad(3)}"
}

test "each stated cost decides the start, far below its default and far above" with scenarios {
  name = each("mark-time", "wipe-rate", "fill-rate", "text-rate", "image-rate")
  largest = if name == "mark-time" { 60_000_000 } else { 1_000_000_000 }
  with_tool(
    () => for value in [1, 7, 4999, largest] {
      report = run_command("--band-rows 900 --{name} {value}", input: one_of_each).stdout
      expect report.lines()[1].words().get(1) == stated_start(Map.of_pairs([(name, value)]))
    }
  )
}

test "a job or an option that can't be used" with scenarios {
  with_tool(() => {
    expect refusal("missing") == "bandplan: \"missing\": no such file or folder\n"
    expect refusal("") == "bandplan: line 1: a job begins with: paper WIDTH HEIGHT\n"
    expect refusal("", "paper 9 9\nform a\nfill 0 0 10 1")
      == "bandplan: line 3: this mark doesn't fit on the paper\n"
    expect refusal("--buffers 0 job").contains("--buffers")
    expect refusal("--band-rows 1", "paper 9 4097").contains("more than 4096 bands")
    expect refusal("--band-rows 65535", "paper 65535 9").contains("more than 2 GiB")
  })
}

test "names with accents are printed, and each letter costs one character" with scenarios {
  input = "paper 600 256\nnotice A\npage\ntext 10 0 10 Müller Zoë\n"
    + "text 0 128 10 \u{a0}\u{a0}€12 £§\nend\n"
  stdout = """
     sheet      start ms    pause ms  drawn  shared  blank  page
         1         0.590           -      2       0      0  A/1
    Printed 1 notice on 1 sheet in 8.782 ms, with 0 pauses.

    """
  expect run_job(input) == CommandResult { stdout }
}

test "a form's bar code is drawn in one band, and shared by the rest" with scenarios {
  input = "paper 4960 7016\nform f\nimage 400 1280 128{" a5c3a5c3".repeat(16)}\nend\n"
    + "notice N\npage f\nend\n"
  stdout = """
     sheet      start ms    pause ms  drawn  shared  blank  page
         1        11.807           -      1      15     39  N/1
    Printed 1 notice on 1 sheet in 236.319 ms, with 0 pauses.

    """
  expect run_job(input) == CommandResult { stdout }
  expect run_job(input, "--buffers 1") == CommandResult { stdout }
}

test "an image's bands are shared if all of their rows are the same" with scenarios {
  input = "paper 96 16\nform f\nimage 0 0 1 a5 c3 a5 ff a5 c3 a5 ff a5 c3 a5 ff a5 c3 a5 fe\nend\n"
    + "notice N\npage f\nend\n"
  stdout = """
     sheet      start ms    pause ms  drawn  shared  blank  page
         1         0.025           -      2       2      0  N/1
    Printed 1 notice on 1 sheet in 0.537 ms, with 0 pauses.

    """
  expect run_job(input, "--band-rows 4") == CommandResult { stdout }
}

test "an image's band isn't shared if it has a field in it" with scenarios {
  input = "paper 600 512\nform f\nimage 0 0 64 a5 c3 a5 c3 a5 c3 a5 c3\ntext 0 400 4 \{id}\nend\n"
    + "notice A\npage f\nend\nnotice B\npage f\nend\n"
  stdout = """
     sheet      start ms    pause ms  drawn  shared  blank  page
         1         6.613           -      2       2      0  A/1
         2        52.997       0.000      1       3      0  B/1
    Printed 2 notices on 2 sheets in 69.381 ms, with 0 pauses.

    """
  expect run_job(input, "--buffers 2") == CommandResult { stdout }
}

// The top image's first band comes back, and is the costliest. But keeping it would take one of the
// three buffers that the small images need.
test "a page isn't held because more of its bands could be shared" with scenarios {
  var input = "paper 4960 7016\nform f\nimage 0 0 128 111111111 222222222 111111111\n"
  for band in 30..39 { input.add("image 0 {128 * band} 128 fff{band % 3}\n") }
  input.add("end\nnotice N\npage f\nend\n")
  stdout = """
     sheet      start ms    pause ms  drawn  shared  blank  page
      held  N: page 1 needs 3 buffers
    Printed 0 notices on 0 sheets in 0.000 ms, with 0 pauses.
    Held back 1 notice.
    With 3 buffers, 1 of them would print.

    """
  with_tool(() => {
    expect run_command("--buffers 3", input: input).exit_code == 0
    expect run_command("--buffers 2", input: input) == CommandResult { exit_code: 1, stdout }
  })
}

test "--plan shows a heavy band drawn ahead, and the pause for it" with scenarios {
  page = "page\nfill 0 0 8 640\nimage 0 640 128 f\n"
  input = "paper 600 768\nnotice A\n{page}{page}end\n"
  stdout = """
     sheet      start ms    pause ms  drawn  shared  blank  page
         1        57.589           -      6       0      0  A/1
            band 0: own, buffer 0, due 57.589, drawn 0.000 to 0.062
            band 1: own, buffer 1, due 61.685, drawn 0.062 to 0.124
            band 2: own, buffer 0, due 65.781, drawn 65.719 to 65.781
            band 3: own, buffer 1, due 69.877, drawn 65.781 to 65.843
            band 4: own, buffer 0, due 73.973, drawn 69.877 to 69.939
            band 5: own, buffer 2, due 78.069, drawn 0.124 to 65.719
         2       139.630      27.465      6       0      0  A/2
            band 0: own, buffer 1, due 139.630, drawn 73.973 to 74.035
            band 1: own, buffer 0, due 143.726, drawn 78.069 to 78.131
            band 2: own, buffer 1, due 147.822, drawn 147.760 to 147.822
            band 3: own, buffer 0, due 151.918, drawn 147.822 to 147.884
            band 4: own, buffer 1, due 156.014, drawn 151.918 to 151.980
            band 5: own, buffer 2, due 160.110, drawn 82.165 to 147.760
    Printed 1 notice on 2 sheets in 164.206 ms, with 1 pause (27.465 ms).

    """
  expect run_job(input, "--plan --buffers 3 --image-rate 1") == CommandResult { stdout }
}

test "every setting shows in the plan" with scenarios {
  options = "--plan --band-rows 10 --row-time 50 --gap 7 --mark-time 3"
    + " --wipe-rate 7 --fill-rate 3 --text-rate 2 --image-rate 5"
  input = "\u{feff}paper 100 25\r\nnotice A\r\npage\r\nfill 0 0 10 10 8\r\ntext 0 5 1 ab\r\n"
    + "image 0 23 1 f 1\r\npage\r\nend"
  stdout = """
     sheet      start ms    pause ms  drawn  shared  blank  page
         1         0.211           -      3       0      0  A/1
            band 0: own, buffer 0, due 0.211, drawn 0.000 to 0.211
            band 1: own, buffer 1, due 0.711, drawn 0.211 to 0.379
            band 2: own, buffer 2, due 1.211, drawn 0.379 to 0.527
         2         1.468       0.000      0       0      3  A/2
    Printed 1 notice on 2 sheets in 2.718 ms, with 0 pauses.

    """
  expect run_job(input, options) == CommandResult { stdout }
}

test "two forms that take turns are each drawn once" with scenarios {
  input = """
    paper 600 256
    form front
    image 0 0 128 f
    end
    form back
    image 0 128 128 1
    end
    notice A
    page front
    page back
    end
    notice B
    page front
    page back
    end

    """
  stdout = """
     sheet      start ms    pause ms  drawn  shared  blank  page
         1         6.613           -      1       0      1  A/1
         2        44.805       0.000      1       0      1  A/2
         3        82.997       0.000      0       1      1  B/1
         4       121.189       0.000      0       1      1  B/2
    Printed 2 notices on 4 sheets in 129.381 ms, with 0 pauses.

    """
  expect run_job(input) == CommandResult { stdout }
}

test "each page that doesn't fit is listed" with scenarios {
  input = "paper 600 512\nnotice A\npage\nimage 0 0 128 f f f\npage\npage\nfill 0 0 600 256\nend\n"
  stdout = """
     sheet      start ms    pause ms  drawn  shared  blank  page
      held  A: page 1 needs 3 buffers
      held  A: page 3 needs 2 buffers
    Printed 0 notices on 0 sheets in 0.000 ms, with 0 pauses.
    Held back 1 notice.
    With 3 buffers, 1 of them would print.

    """
  expect run_job(input, "--buffers 1") == CommandResult { exit_code: 1, stdout }
}

test "a page with too many bands is refused before the report begins" with scenarios {
  input = "paper 9 4097\nnotice A\npage\nend\n"
  stderr = "bandplan: a page can't have more than 4096 bands, so raise --band-rows\n"
  expect run_job(input, "--band-rows 1") == CommandResult { exit_code: 2, stderr }
}
