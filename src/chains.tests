import ./samples { Sketches, fewest_bytes, full, hourly, last_change, log, partial }

fn files_to(change: Change, pieces: [Piece]) -> Text {
  database = hourly("orders", pieces)
  steps = cheapest_chain(database, List.filled(pieces.size, true), change) else return "no chain"
  steps.map(step => database.pieces[step.piece].file).join(" ")
}

test "a chain needs a full copy, and has no gap" {
  expect files_to(3, [log(2, 3), partial(1, 2), full(1)]) == "full-1 partial-1-2 log-2-3"
  expect files_to(3, [log(0, 3)]) == "no chain"
  expect files_to(3, [full(1), log(2, 3)]) == "no chain"
  expect files_to(3, []) == "no chain"
}

test "a copy is applied whole, and only to the change that it's built on" {
  expect files_to(3, [full(2), partial(1, 3)]) == "no chain"
  expect files_to(2, [full(1), partial(1, 3)]) == "no chain"
  expect files_to(1, [full(2), log(0, 3)]) == "no chain"
}

test "a log can be joined and left in the middle" {
  expect files_to(5, [full(1), log(0, 3), partial(2, 5)]) == "full-1 log-0-3 partial-2-5"
}

test "the chain that reads the fewest bytes wins" {
  expect files_to(2, [full(0), full(2, 12), log(0, 2)]) == "full-0 log-0-2"
  expect files_to(2, [full(0), full(2, 12), log(0, 2, 3)]) == "full-2"
}

test "the planner finds what trying every chain finds" (sketches: Sketches, left_out: u8) {
  database = hourly("orders", sketches.map(sketch => sketch.piece()))
  is_usable = List.filled_by(sketches.size, index => index != left_out)
  var usable = copy database.pieces
  if left_out < usable.size { usable.remove(left_out) }

  for change in 0..=last_change {
    cost = cheapest_chain(database, is_usable, change)
      .map(steps => steps.sum(step => database.pieces[step.piece].bytes))
    expect cost == fewest_bytes(usable, change)
  }
}
