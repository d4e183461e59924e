import ./fake_restore
import ./samples { full, hour, hourly, log }

// Starts the next restore, has the named piece turn out damaged, and returns the chain's files.
fn Member.attempt(edit self, bad_file: Str = "") -> Text {
  plan = @start(@space) else return "no plan"
  @finish(fake_restore.blame_all(plan, @database, bad_file), 1s)
  plan.steps.map(step => @database.pieces[step.piece].file).join(" ")
}

test "a damaged piece is routed around, and stays out of plans for other moments" {
  var member = Member(hourly("orders", [full(0), full(2), log(0, 2), log(2, 3)]), 99)
  member.aim_at(hour(3))
  expect member.attempt("full-2") == "full-2 log-2-3"
  expect member.attempt("log-2-3") == "full-0 log-0-2 log-2-3"
  expect member.attempt() == "no plan"

  member.aim_at(hour(2))
  expect member.attempt() == "full-0 log-0-2"
  expect member.state is :verified(_, _)
}

test "a plan avoids a piece that's too large, and waits until its room is free" {
  var member = Member(hourly("orders", [full(0, 4), full(2, 11), log(0, 2, 50)]), 10)
  member.aim_at(hour(2))
  expect member.start(9) is none
  expect member.attempt() == "full-0 log-0-2"
}

test "there's no plan for a moment without a checkpoint" {
  var member = Member(hourly("orders", [full(5)]), 99)
  member.aim_at(hour(6))
  expect member.state is :no_plan
}
