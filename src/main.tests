// Runs the real main on a simulated machine. The options are tested here, and each other subject
// has a file in end_to_end/, which uses these helpers.
import server/scenarios { CommandResult, run_command }

// The paper has four bands, which each take 1 ms to print. A band's wipe takes 0.1 ms, and each
// dot of a fill takes 1 us more.
pub const small =
  "--band-rows 1 --row-time 1000 --gap 500 --wipe-rate 1 --mark-time 0 --fill-rate 1"

pub const two_notices = """
  paper 100 4
  form frame
    fill 0 0 50 2
  end
  notice first
  page frame
    fill 0 3 100 1
  end
  notice second
  page
    fill 0 0 100 4
  page
  end
  """

pub const blank_job = "paper 600 256\nnotice A\npage\nend\n"

pub const tiny_job = "paper 9 2\nnotice a\npage\nfill 0 0 9 1\npage\nfill 8 1 1 1\nend\n"

pub const tiny_sheets = concat(["P4\n9 2\n", [0xff, 0x80, 0, 0], "P4\n9 2\n", [0, 0, 0, 0x80]])

pub fn with_tool(scene: fn()) {
  scenarios.run(main, autostart: false, files: [("job", two_notices)], scene)
}

// Runs one command on a new machine, with the job on standard input.
pub fn run_job(input: Str, options: Str = "") -> CommandResult {
  var result = CommandResult {}
  with_tool(() => result = run_command(options, input: input))
  result
}

pub fn refusal(arguments: Str, input: Str = "") -> Text {
  result = run_command(arguments, input: input)
  expect result.exit_code == 2
  result.stderr
}

test "a job or an option that can't be used" with scenarios {
  with_tool(() => {
    expect refusal("missing") == "bandplan: \"missing\": no such file or folder\n"
    expect refusal("") == "bandplan: line 1: a job begins with: paper WIDTH HEIGHT\n"
    expect refusal("", "paper 9 9\nform a\nfill 0 0 10 1")
      == "bandplan: line 3: this mark doesn't fit on the paper\n"
    expect refusal("--buffers 0 job").contains("--buffers")
    expect refusal("--band-rows 1", "paper 9 4097").contains("more than 4096 bands")
    expect refusal("--band-rows 65535", "paper 65535 9").contains("more than 2 GiB")
  })
}

test "a page with too many bands is refused before the report begins" with scenarios {
  input = "paper 9 4097\nnotice A\npage\nend\n"
  stderr = "bandplan: a page can't have more than 4096 bands, so raise --band-rows\n"
  expect run_job(input, "--band-rows 1") == CommandResult { exit_code: 2, stderr }
}
