// Tests which of a form's bands are shared.
import server/scenarios { CommandResult, run_command }
import /src/main { run_job, with_tool }

test "two forms that take turns are each drawn once" with scenarios {
  input = """
    paper 600 256
    form front
    image 0 0 128 f
    end
    form back
    image 0 128 128 1
    end
    notice A
    page front
    page back
    end
    notice B
    page front
    page back
    end

    """
  stdout = """
     sheet      start ms    pause ms  drawn  shared  blank  page
         1         6.613           -      1       0      1  A/1
         2        44.805       0.000      1       0      1  A/2
         3        82.997       0.000      0       1      1  B/1
         4       121.189       0.000      0       1      1  B/2
    Printed 2 notices on 4 sheets in 129.381 ms, with 0 pauses.

    """
  expect run_job(input) == CommandResult { stdout }
}

test "a form's bar code is drawn in one band, and shared by the rest" with scenarios {
  input = "paper 4960 7016\nform f\nimage 400 1280 128{" a5c3a5c3".repeat(16)}\nend\n"
    + "notice N\npage f\nend\n"
  stdout = """
     sheet      start ms    pause ms  drawn  shared  blank  page
         1        11.807           -      1      15     39  N/1
    Printed 1 notice on 1 sheet in 236.319 ms, with 0 pauses.

    """
  expect run_job(input) == CommandResult { stdout }
  expect run_job(input, "--buffers 1") == CommandResult { stdout }
}

test "an image's bands are shared if all of their rows are the same" with scenarios {
  input = "paper 96 16\nform f\nimage 0 0 1 a5 c3 a5 ff a5 c3 a5 ff a5 c3 a5 ff a5 c3 a5 fe\nend\n"
    + "notice N\npage f\nend\n"
  stdout = """
     sheet      start ms    pause ms  drawn  shared  blank  page
         1         0.025           -      2       2      0  N/1
    Printed 1 notice on 1 sheet in 0.537 ms, with 0 pauses.

    """
  expect run_job(input, "--band-rows 4") == CommandResult { stdout }
}

test "an image's band isn't shared if it has a field in it" with scenarios {
  input = "paper 600 512\nform f\nimage 0 0 64 a5 c3 a5 c3 a5 c3 a5 c3\ntext 0 400 4 \{id}\nend\n"
    + "notice A\npage f\nend\nnotice B\npage f\nend\n"
  stdout = """
     sheet      start ms    pause ms  drawn  shared  blank  page
         1         6.613           -      2       2      0  A/1
         2        52.997       0.000      1       3      0  B/1
    Printed 2 notices on 2 sheets in 69.381 ms, with 0 pauses.

    """
  expect run_job(input, "--buffers 2") == CommandResult { stdout }
}

// The top image's first band comes back, and is the costliest. But keeping it would take one of the
// three buffers that the small images need.
test "a page isn't held because more of its bands could be shared" with scenarios {
  var input = "paper 4960 7016\nform f\nimage 0 0 128 111111111 222222222 111111111\n"
  for band in 30..39 { input.add("image 0 {128 * band} 128 fff{band % 3}\n") }
  input.add("end\nnotice N\npage f\nend\n")
  stdout = """
     sheet      start ms    pause ms  drawn  shared  blank  page
      held  N: page 1 needs 3 buffers
    Printed 0 notices on 0 sheets in 0.000 ms, with 0 pauses.
    Held back 1 notice.
    With 3 buffers, 1 of them would print.

    """
  with_tool(() => {
    expect run_command("--buffers 3", input: input).exit_code == 0
    expect run_command("--buffers 2", input: input) == CommandResult { exit_code: 1, stdout }
  })
}
