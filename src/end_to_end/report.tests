// Tests the report, and the costs behind its times.
import server/scenarios { CommandResult, run_command }
import /src/main { run_job, small, two_notices, with_tool }

// One band with a mark of each kind, which has to be drawn before the sheet starts.
const one_of_each = """
  paper 4000 900
  notice a
  page
    fill 0 0 3000 700
    text 0 0 100 ab
    image 0 0 200 f 1
  end
  """

// The README's sum for that band, with the defaults for the costs that aren't in `given`.
fn stated_start(given: Map<Text, Int>) -> Text {
  micros = 3 * (given.get("mark-time") else 20)
    + (4000 * 900).ceil_div(given.get("wipe-rate") else 2000)
    + (3000 * 700).ceil_div(given.get("fill-rate") else 500)
    + (1100 * 900).ceil_div(given.get("text-rate") else 100)
    + (800 * 400).ceil_div(given.get("image-rate") else 10)
  "{micros / 1000}.{(micros % 1000).zero_pad(3)}"
}

test "the report has each sheet's start" with scenarios {
  stdout = """
     sheet      start ms    pause ms  drawn  shared  blank  page
         1         0.150           -      2       1      1  first/1
         2         4.650       0.000      4       0      0  second/1
         3         9.150       0.000      0       0      4  second/2
    Printed 2 notices on 3 sheets in 13.150 ms, with 0 pauses.

    """
  with_tool(() => {
    expect run_command("{small} job") == CommandResult { stdout }
    expect run_command(small, input: two_notices) == CommandResult { stdout }
  })
}

test "slow drawing makes the paper pause" with scenarios {
  stdout = """
     sheet      start ms    pause ms  drawn  shared  blank  page
         1         3.350           -      2       1      1  first/1
         2        16.150       8.300      4       0      0  second/1
         3        20.650       0.000      0       0      4  second/2
    Printed 2 notices on 3 sheets in 24.650 ms, with 1 pause (8.300 ms).

    """
  slow = small.replace("--mark-time 0", "--mark-time 3000")
  with_tool(() => { expect run_command("{slow} job") == CommandResult { stdout } })
}

test "one page that doesn't fit holds back its whole notice" with scenarios {
  stdout = """
     sheet      start ms    pause ms  drawn  shared  blank  page
         1         0.150           -      2       1      1  first/1
      held  second: page 1 needs 2 buffers
    Printed 1 notice on 1 sheet in 4.150 ms, with 0 pauses.
    Held back 1 notice.
    With 2 buffers, 1 of them would print.

    """
  with_tool(() => {
    expect run_command("{small} -b 1 job") == CommandResult { exit_code: 1, stdout }
  })
}

test "each page that doesn't fit is listed" with scenarios {
  input = "paper 600 512\nnotice A\npage\nimage 0 0 128 f f f\npage\npage\nfill 0 0 600 256\nend\n"
  stdout = """
     sheet      start ms    pause ms  drawn  shared  blank  page
      held  A: page 1 needs 3 buffers
      held  A: page 3 needs 2 buffers
    Printed 0 notices on 0 sheets in 0.000 ms, with 0 pauses.
    Held back 1 notice.
    With 3 buffers, 1 of them would print.

    """
  expect run_job(input, "--buffers 1") == CommandResult { exit_code: 1, stdout }
}

test "--plan shows when each band is drawn" with scenarios {
  bands = """
            band 0: form, buffer 0, due 0.150, drawn 0.000 to 0.150
            band 1: form, buffer 0, due 1.150, shared
            band 3: own, buffer 1, due 3.150, drawn 0.150 to 0.350
    """
  with_tool(() => {
    expect run_command("{small} --plan job").stdout.contains("first/1\n{bands}\n     2")
  })
}

test "--plan shows a heavy band drawn ahead, and the pause for it" with scenarios {
  page = "page\nfill 0 0 8 640\nimage 0 640 128 f\n"
  input = "paper 600 768\nnotice A\n{page}{page}end\n"
  stdout = """
     sheet      start ms    pause ms  drawn  shared  blank  page
         1        57.589           -      6       0      0  A/1
            band 0: own, buffer 0, due 57.589, drawn 0.000 to 0.062
            band 1: own, buffer 1, due 61.685, drawn 0.062 to 0.124
            band 2: own, buffer 0, due 65.781, drawn 65.719 to 65.781
            band 3: own, buffer 1, due 69.877, drawn 65.781 to 65.843
            band 4: own, buffer 0, due 73.973, drawn 69.877 to 69.939
            band 5: own, buffer 2, due 78.069, drawn 0.124 to 65.719
         2       139.630      27.465      6       0      0  A/2
            band 0: own, buffer 1, due 139.630, drawn 73.973 to 74.035
            band 1: own, buffer 0, due 143.726, drawn 78.069 to 78.131
            band 2: own, buffer 1, due 147.822, drawn 147.760 to 147.822
            band 3: own, buffer 0, due 151.918, drawn 147.822 to 147.884
            band 4: own, buffer 1, due 156.014, drawn 151.918 to 151.980
            band 5: own, buffer 2, due 160.110, drawn 82.165 to 147.760
    Printed 1 notice on 2 sheets in 164.206 ms, with 1 pause (27.465 ms).

    """
  expect run_job(input, "--plan --buffers 3 --image-rate 1") == CommandResult { stdout }
}

test "every setting shows in the plan" with scenarios {
  options = "--plan --band-rows 10 --row-time 50 --gap 7 --mark-time 3"
    + " --wipe-rate 7 --fill-rate 3 --text-rate 2 --image-rate 5"
  input = "\u{feff}paper 100 25\r\nnotice A\r\npage\r\nfill 0 0 10 10 8\r\ntext 0 5 1 ab\r\n"
    + "image 0 23 1 f 1\r\npage\r\nend"
  stdout = """
     sheet      start ms    pause ms  drawn  shared  blank  page
         1         0.211           -      3       0      0  A/1
            band 0: own, buffer 0, due 0.211, drawn 0.000 to 0.211
            band 1: own, buffer 1, due 0.711, drawn 0.211 to 0.379
            band 2: own, buffer 2, due 1.211, drawn 0.379 to 0.527
         2         1.468       0.000      0       0      3  A/2
    Printed 1 notice on 2 sheets in 2.718 ms, with 0 pauses.

    """
  expect run_job(input, options) == CommandResult { stdout }
}

test "each stated cost decides the start, far below its default and far above" with scenarios {
  name = each("mark-time", "wipe-rate", "fill-rate", "text-rate", "image-rate")
  largest = if name == "mark-time" { 60_000_000 } else { 1_000_000_000 }
  with_tool(
    () => for value in [1, 7, 4999, largest] {
      report = run_command("--band-rows 900 --{name} {value}", input: one_of_each).stdout
      expect report.lines()[1].words().get(1) == stated_start(Map.of_pairs([(name, value)]))
    }
  )
}

test "names with accents are printed, and each letter costs one character" with scenarios {
  input = "paper 600 256\nnotice A\npage\ntext 10 0 10 Müller Zoë\n"
    + "text 0 128 10 \u{a0}\u{a0}€12 £§\nend\n"
  stdout = """
     sheet      start ms    pause ms  drawn  shared  blank  page
         1         0.590           -      2       0      0  A/1
    Printed 1 notice on 1 sheet in 8.782 ms, with 0 pauses.

    """
  expect run_job(input) == CommandResult { stdout }
}
