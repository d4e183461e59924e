// Works out which pieces have no substitute. A substitute may be a mirror, or a whole other route.
//
// That takes a search without each piece in turn, which is slow for many thousands of logs. So one
// pass over the pieces runs 64 such searches, each in its own lane, which is one bit of a u64.
import ./catalog { Change, Database, Span }
import ./chains { Step }
import ./member { Member }

const lanes_per_pass = 64

// Says for each finding whether there was a way around its piece. It mustn't be all that's missing
// for any checkpoint, and one that broke a chain also needs a detour there.
pub fn had_substitutes(searched: Member) -> List<Bool> {
  database = searched.database
  spans = database.pieces.map(piece => database.span_of(piece))
  sound = in_every_lane(searched.sound_pieces())
  reached = reach(database, spans, sound)
  lost = database.changes
    .map(change => position_of(database, change))
    .filter(position => reached[position] == 0)

  var answers = List<Bool>()
  for chain in searched.broken_chains {
    stops = stops_on(database, chain.steps)
    for steps in chain.breaks.chunks(lanes_per_pass) {
      replaced_in = find_detours(database, spans, sound, steps, stops)
        & ~find_missing_links(searched, spans, sound, steps.map(step => step.piece), lost)
      for lane in 0..steps.size { answers.push((replaced_in & bit(lane)) != 0) }
    }
  }

  for batch in searched.findings[answers.size..].chunks(lanes_per_pass) {
    missed_in = find_missing_links(searched, spans, sound, batch.map(bad => bad.piece), lost)
    for lane in 0..batch.size { answers.push((missed_in & bit(lane)) == 0) }
  }

  answers
}

// The positions of the changes that a chain passes through, in order.
fn stops_on(database: Database, chain: [Step]) -> List<Size> {
  var stops = List<Size>()
  for step in chain {
    end = position_of(database, step.to)
    if database.pieces[step.piece].kind is :log and step.from is some(from) {
      for position in position_of(database, from) + 1..end { stops.push(position) }
    }

    stops.push(end)
  }

  stops
}

// Sets a step's bit if sound pieces get past it: from a full copy or an earlier stop on its chain,
// to the end of the step or a later stop. So other damage in the chain doesn't count against it.
fn find_detours(
  database: Database,
  spans: [Span],
  sound: [u64],
  steps: [Step],
  stops: [Size],
) -> u64 {
  var reached_in = List.filled(database.changes.size, u64(0))
  for lane, step in steps {
    if step.from is some(from) { reached_in[position_of(database, from)] |= bit(lane) }
  }

  mark_earlier_stops(edit reached_in, stops)
  spread(edit reached_in, database, spans, sound)
  mark_earlier_stops(edit reached_in, stops)

  var found: u64 = 0
  for lane, step in steps {
    found |= reached_in[position_of(database, step.to)] & bit(lane)
  }

  found
}

fn mark_earlier_stops(edit reached_in: [u64], stops: [Size]) {
  for i in reverse 1..stops.size { reached_in[stops[i - 1]] |= reached_in[stops[i]] }
}

// Sets a piece's bit if mending it alone would bring one of the `lost` changes within reach. That's
// never so of one that doesn't fit in the scratch space.
fn find_missing_links(
  searched: Member,
  spans: [Span],
  sound: [u64],
  damaged: [Size],
  lost: [Size],
) -> u64 {
  database = searched.database
  var present_in = copy sound
  for lane, piece in damaged {
    if database.pieces[piece].room() <= searched.space { present_in[piece] |= bit(lane) }
  }

  reached_in = reach(database, spans, present_in)

  var found: u64 = 0
  for position in lost { found |= reached_in[position] }
  found
}

// Returns the steps of a chain whose piece is on every usable chain to the same change.
pub fn irreplaceable_steps(database: Database, is_usable: [Bool], steps: [Step]) -> List<Step> {
  last = steps.last() else return []
  spans = database.pieces.map(piece => database.span_of(piece))

  var found = List<Step>()
  for batch in steps.chunks(lanes_per_pass) {
    var present_in = in_every_lane(is_usable)
    for lane, step in batch { present_in[step.piece] &= ~bit(lane) }
    reached_in = reach(database, spans, present_in)[position_of(database, last.to)]
    for lane, step in batch {
      if (reached_in & bit(lane)) == 0 { found.push(step) }
    }
  }

  found
}

fn bit(lane: Size) -> u64 { u64(1) << lane }

fn in_every_lane(is_usable: [Bool]) -> List<u64> {
  is_usable.map(usable => if usable { u64.max_value() } else { u64(0) })
}

fn position_of(database: Database, change: Change) -> Size {
  database.changes.partition_point(each => each < change)
}

// Takes the lanes that each piece is present in, and returns those that each change is reached in.
fn reach(database: Database, spans: [Span], present_in: [u64]) -> List<u64> {
  var reached_in = List.filled(database.changes.size, u64(0))
  spread(edit reached_in, database, spans, present_in)
  reached_in
}

// Adds each change that the pieces lead to, from nothing or from one that's reached already.
fn spread(edit reached_in: [u64], database: Database, spans: [Span], present_in: [u64]) {
  for index, piece in database.pieces {
    span = spans[index]
    match piece.kind {
      :full => reached_in[span.end - 1] |= present_in[index]
      :partial => reached_in[span.end - 1] |= reached_in[span.start] & present_in[index]
      :log => for at in span.start + 1..span.end {
        reached_in[at] |= reached_in[at - 1] & present_in[index]
      }
    }
  }
}
