import ./press { Shortage }

fn held(needs: [Size]) -> Outcome {
  :held(List.filled_by(needs.size, index => Shortage { page: index + 1, buffers: needs[index] }))
}

test "the advice has the largest need of any page, and counts no notice with a mistake" {
  var totals = Totals.new()
  totals.add_faulty()
  expect totals.summary().ends_with("\nHeld back 1 notice.\n")

  totals.add(held([3, 2048, 5]))
  for _ in 0..1200 { totals.add(held([2])) }
  expect totals.summary().lines()[1..]
    == ["Held back 1,202 notices.", "With 2,048 buffers, 1,201 of them would print."]
}
