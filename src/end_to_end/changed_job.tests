// Tests a job whose file is written to during the run.
import sim
import server/scenarios { read_file_bytes, run_command }
import /src/main { with_tool }

// A job that takes several reads, in which every other notice is held.
fn letters(name: Str, count: Int) -> Text {
  var text = "paper 48 9\n"
  for number in 0..count {
    text.add("notice {name}{number}\npage\n#{"x".repeat(3000)}\n")
    text.add("text 0 {number % 2} 1 {name}\nend\n")
  }

  text
}

test "whenever the job is written to, what's printed and saved is of one version" with scenarios {
  first = letters("A", 6)
  second = each(letters("B", 6), letters("B", 2), letters("A", 7))
  operation = each(1..=60)
  command = "--out sheets --held held"
  with_tool(() => {
    scenarios.write_file("job", first)
    (result, write) = sim.pause_at_file_operation(
      operation,
      1m,
      () => run_command("{command} job"),
      _ => scenarios.write_file("job", second),
    )

    if operation == 60 { expect write is none }  // So no operation was left out.
    saved = (read_file_bytes("sheets"), read_file_bytes("held"))
    count = result.stdout.count("/1\n") + result.stdout.count("  held  ")
    if result.exit_code == 2 {
      expect result.stderr == "bandplan: the job changed while it was being read\n"
      if count == 0 {
        expect saved == (none, none)
        return
      }

      expect run_command(command, input: letters("A", count)).stdout.starts_with(result.stdout)
    } else {
      version = letters(if result.stdout.contains("A0") { "A" } else { "B" }, count)
      expect [first, second].has(version) and run_command(command, input: version) == result
    }

    expect saved == (read_file_bytes("sheets"), read_file_bytes("held"))
  })
}
