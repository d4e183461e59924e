// Works out which pieces have no substitute. A substitute may be a mirror, or a whole other route.
//
// That takes a search without each piece in turn, which is slow for many thousands of logs. So one
// pass over the pieces runs 64 such trials, each in its own bit.
import ./catalog { Change, Database, Piece, Span }
import ./chains { Step }
import ./member { Member }

const trials_per_pass = 64

// Says for each finding whether there was a way around its piece. A stand-in that proved damaged
// too doesn't count, but damage at other changes that wasn't known yet isn't this piece's fault.
pub fn had_substitutes(searched: Member) -> List<Bool> {
  database = searched.database
  spans = database.pieces.map(piece => database.span_of(piece))
  fits = member.usable_pieces(database, [], searched.space)

  var answers = List<Bool>()
  for batch in searched.findings.chunks(trials_per_pass) {
    var present_in = in_every_trial(fits)
    for position, other in searched.findings {
      piece = database.pieces[other.step.piece]
      for trial, finding in batch {
        if position < finding.known_before or overlaps(piece, finding.step) {
          present_in[other.step.piece] &= ~bit(trial)
        }
      }
    }

    reached_in = reach(database, spans, present_in)
    for trial, finding in batch {
      answers.push((reached_in[position_of(database, finding.goal.change)] & bit(trial)) != 0)
    }
  }

  answers
}

fn overlaps(piece: Piece, step: Step) -> Bool {
  (piece.after else -1) < step.to and (step.from else -1) < piece.through
}

// Returns the steps of a chain whose piece is on every usable chain to the same change.
pub fn irreplaceable_steps(database: Database, is_usable: [Bool], steps: [Step]) -> List<Step> {
  last = steps.last() else return []
  spans = database.pieces.map(piece => database.span_of(piece))

  var found = List<Step>()
  for batch in steps.chunks(trials_per_pass) {
    var present_in = in_every_trial(is_usable)
    for trial, step in batch { present_in[step.piece] &= ~bit(trial) }
    reached_in = reach(database, spans, present_in)[position_of(database, last.to)]
    for trial, step in batch {
      if (reached_in & bit(trial)) == 0 { found.push(step) }
    }
  }

  found
}

fn bit(trial: Size) -> u64 { u64(1) << trial }

fn in_every_trial(is_usable: [Bool]) -> List<u64> {
  is_usable.map(usable => if usable { u64.max_value() } else { u64(0) })
}

fn position_of(database: Database, change: Change) -> Size {
  database.changes.partition_point(each => each < change)
}

// Takes the trials that each piece is present in, and returns those that each change is reached in.
fn reach(database: Database, spans: [Span], present_in: [u64]) -> List<u64> {
  var reached_in = List.filled(database.changes.size, u64(0))
  for index, piece in database.pieces {
    span = spans[index]
    match piece.kind {
      :full => reached_in[span.end - 1] |= present_in[index]
      :partial => reached_in[span.end - 1] |= reached_in[span.start] & present_in[index]
      :log => for at in span.start + 1..span.end {
        reached_in[at] |= reached_in[at - 1] & present_in[index]
      }
    }
  }

  reached_in
}
