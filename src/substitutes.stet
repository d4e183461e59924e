// Works out which pieces have no substitute. A substitute may be a mirror, or a whole other route.
import ./catalog { Change, Database, Piece, Span }
import ./chains { Step }
import ./member { Finding, Member }

// Whether there was a way around the damaged piece of the finding at `position`. A stand-in that
// proved damaged too doesn't count, but damage found later at other changes isn't this piece's
// fault.
pub fn had_substitute(searched: Member, position: Size) -> Bool {
  database = searched.database
  finding = searched.findings[position]
  var counted = copy searched.findings[..=position]
  for later in searched.findings[position + 1..] {
    if overlaps(database.pieces[later.step.piece], finding.step) { counted.push(later) }
  }

  is_usable = member.usable_pieces(database, counted, searched.space)
  chains.find_routes(database, is_usable).has(finding.goal.change)
}

fn overlaps(piece: Piece, step: Step) -> Bool {
  (piece.after else -1) < step.to and (step.from else -1) < piece.through
}

// Returns the steps of a chain whose piece is on every usable chain to the same change.
//
// That takes a search without each piece in turn, which is slow for a chain of many thousand logs.
// So one pass tries 64 of them, each in its own bit.
pub fn irreplaceable_steps(database: Database, is_usable: [Bool], steps: [Step]) -> List<Step> {
  last = steps.last() else return []
  goal = database.changes.partition_point(change => change < last.to)
  spans = database.pieces.map(piece => database.span_of(piece))

  var found = List<Step>()
  for batch in steps.chunks(64) {
    var present_in = is_usable.map(usable => if usable { u64.max_value() } else { u64(0) })
    for bit, step in batch { present_in[step.piece] &= ~(u64(1) << bit) }
    reached_in = reach(database, spans, present_in)[goal]
    for bit, step in batch {
      if ((reached_in >> bit) & 1) == 0 { found.push(step) }
    }
  }

  found
}

// Takes the trials that each piece is present in, and returns those that each change is reached in.
fn reach(database: Database, spans: [Span], present_in: [u64]) -> List<u64> {
  var reached_in = List.filled(database.changes.size, u64(0))
  for index, piece in database.pieces {
    span = spans[index]
    match piece.kind {
      :full => reached_in[span.end - 1] |= present_in[index]
      :partial => reached_in[span.end - 1] |= reached_in[span.start] & present_in[index]
      :log => for at in span.start + 1..span.end {
        reached_in[at] |= reached_in[at - 1] & present_in[index]
      }
    }
  }

  reached_in
}
