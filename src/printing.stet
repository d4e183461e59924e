// Writes a report as JSON or as text.
import json
import printf
import time { Milliseconds, format_duration }
import ./moments { Run }
import ./recovery { Obstacle }
import ./rehearsal { Coverage }
import ./report { DatabaseReport, GroupReport, Report }

pub fn as_json(report: Report) -> Text { json.pretty(json.encode(report)) + "\n" }

pub fn as_text(report: Report) -> Text {
  var lines = List<Text>()
  if report.without is some(paths) {
    for path in paths { lines.push(coverage_line(path)) }
    lines.push("")
  }

  for group in report.groups {
    lines.push(headline(group))
    if group.stale {
      max_age = report.max_age else panic("a group is only stale if there's a limit")
      lines.push("  STALE: more than {format_duration(max_age)} old")
    }

    for setback in group.setbacks {
      lines.push("  gave up {setback.moment}: {setback.database} {obstacle_text(setback.obstacle)}")
    }

    if group.moments is some(runs) {
      for run in runs { lines.push("  {run_line(run)}") }
    }

    for database in group.databases { lines.append(database_lines(database)) }
    lines.push("")
  }

  passed_count = report.groups.count(group => group.verdict is not :failed)
  total = report.groups.size.with_noun("group", "groups")
  lines.push("{report.verdict}: {passed_count} of {total} passed{time_taken(report.took_ms)}")

  // Names come from the catalog, so they mustn't be able to forge a line.
  lines.map(line => printf.replace_control_chars(line) + "\n").join("")
}

fn coverage_line(covered: Coverage) -> Text {
  "without {covered.path}: {counted(covered.pieces, "piece")}"
}

fn headline(group: GroupReport) -> Text {
  took = time_taken(group.took_ms)
  target = group.target else return "{group.name}: FAILED, with no checkpoint to aim for"
  recovered = group.recovered else return "{group.name}: FAILED, with no common moment left{took}"
  if recovered == target { return "{group.name}: PASSED at {recovered}{took}" }
  loss = format_duration(target.moment() - recovered.moment())
  "{group.name}: PASSED at {recovered}, {loss} before its target{took}"
}

table obstacle_text(obstacle: Obstacle) -> Str {
  :no_checkpoint => "has no checkpoint then"
  :no_chain      => "has no unbroken chain to it"
  :no_room       => "needs more scratch space"
}

fn run_line(run: Run) -> Text {
  span = "{run.from} to {run.to}, {counted(run.count, "moment")}"
  if run.lost_for.is_empty() {
    "restorable: {span}"
  } else {
    "LOST: {span}, for {run.lost_for.join(", ")}"
  }
}

fn database_lines(database: DatabaseReport) -> List<Text> {
  var lines = List<Text>()
  if database.verified is some(restored) {
    lines.push(
      "  {database.name}: verified at change {restored.change}{time_taken(restored.took_ms)}"
    )
    for piece in restored.chain {
      lines.push("    used {piece.file}{mark(piece.has_substitute)}")
    }
  } else {
    lines.push("  {database.name}: not recovered")
  }

  for piece in database.damaged {
    lines.push("    DAMAGED {piece.file}{mark(piece.has_substitute)}: {piece.reason}")
  }

  if database.untried is some(pieces) {
    for piece in pieces { lines.push("    UNTRIED {piece.file}: {piece.reason}") }
  }

  lines
}

// Unlike `with_noun`, this puts no commas in the number.
fn counted(count: Int, noun: Str) -> Text {
  if count == 1 { "1 {noun}" } else { "{count} {noun}s" }
}

fn time_taken(took: Milliseconds?) -> Text {
  if took is some(length) { ", in {format_duration(length)}" } else { "" }
}

fn mark(has_substitute: Bool) -> Str {
  if has_substitute { "" } else { " (no substitute)" }
}
