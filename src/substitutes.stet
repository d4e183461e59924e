// Works out which pieces have no substitute. A substitute may be a mirror, or a whole other route.
//
// That takes a search without each piece in turn, which is slow for many thousands of logs. So one
// pass over the pieces runs 64 such searches, each in its own lane, which is one bit of a u64.
import ./catalog { Change, Database, Kind, Piece, Span }
import ./chains { Step }
import ./damage { Finding }
import ./member { Member }

const lanes_per_pass = 64

// Returns the findings' pieces that, if mended alone, would let the member reach another
// checkpoint. They're positions in `pieces`, since an audit's damage isn't among the member's own.
pub fn missing_links(findings: [Finding], pieces: [Piece], searched: Member) -> Set<Size> {
  if findings.is_empty() { return Set() }

  database = searched.database
  reached_in = reach(database, spans_of(database), in_every_lane(searched.sound_pieces()))
  is_reached = reached_in.map(lanes => lanes != 0)
  Set.of(findings.map(finding => finding.piece).filter(index => {
    piece = pieces[index]
    span = database.span_of(piece)
    piece.room() <= searched.space and leads_further(piece.kind, is_reached[span.start..span.end])
  }))
}

// Says whether a piece leads to a change in its span that isn't reached yet. If it doesn't, it
// gives the other pieces nowhere new to start either.
fn leads_further(kind: Kind, is_reached: [Bool]) -> Bool {
  ends_further = not is_reached[is_reached.size - 1]
  match kind {
    :full => ends_further
    :partial => is_reached[0] and ends_further
    :log => is_reached.find(true) is some(start) and is_reached[start..].has(false)
  }
}

// Returns the pieces that broke a chain, and that no sound ones get around.
pub fn dead_ends(searched: Member) -> Set<Size> {
  database = searched.database
  (spans, sound) = (spans_of(database), in_every_lane(searched.sound_pieces()))

  var found = Set<Size>()
  for chain in searched.broken_chains {
    stops = stops_on(database, chain.steps)
    for batch in chain.breaks.chunks(lanes_per_pass) {
      passed_in = find_detours(database, spans, sound, batch, stops)
      for lane, step in batch {
        if (passed_in & bit(lane)) == 0 { found.add(step.piece) }
      }
    }
  }

  found
}

// The positions of the changes that a chain passes through, in order.
fn stops_on(database: Database, chain: [Step]) -> List<Size> {
  var stops = List<Size>()
  for step in chain {
    end = position_of(database, step.to)
    if database.pieces[step.piece].kind is :log and step.from is some(from) {
      for position in position_of(database, from) + 1..end { stops.push(position) }
    }

    stops.push(end)
  }

  stops
}

// Sets a step's bit if sound pieces get past it: from a full copy or an earlier stop on its chain,
// to the end of the step or a later stop. So other damage in the chain doesn't count against it.
fn find_detours(
  database: Database,
  spans: [Span],
  sound: [u64],
  steps: [Step],
  stops: [Size],
) -> u64 {
  var reached_in = List.filled(database.changes.size, u64(0))
  for lane, step in steps {
    if step.from is some(from) { reached_in[position_of(database, from)] |= bit(lane) }
  }

  mark_earlier_stops(edit reached_in, stops)
  spread(edit reached_in, database, spans, sound)
  mark_earlier_stops(edit reached_in, stops)

  var found: u64 = 0
  for lane, step in steps {
    found |= reached_in[position_of(database, step.to)] & bit(lane)
  }

  found
}

fn mark_earlier_stops(edit reached_in: [u64], stops: [Size]) {
  for i in reverse 1..stops.size { reached_in[stops[i - 1]] |= reached_in[stops[i]] }
}

// Returns the steps of a chain whose piece is on every usable chain to the same change.
pub fn irreplaceable_steps(database: Database, is_usable: [Bool], steps: [Step]) -> List<Step> {
  last = steps.last() else return []
  spans = spans_of(database)

  var found = List<Step>()
  for batch in steps.chunks(lanes_per_pass) {
    var present_in = in_every_lane(is_usable)
    for lane, step in batch { present_in[step.piece] &= ~bit(lane) }
    reached_in = reach(database, spans, present_in)[position_of(database, last.to)]
    for lane, step in batch {
      if (reached_in & bit(lane)) == 0 { found.push(step) }
    }
  }

  found
}

fn bit(lane: Size) -> u64 { u64(1) << lane }

fn in_every_lane(is_usable: [Bool]) -> List<u64> {
  is_usable.map(usable => if usable { u64.max_value() } else { u64(0) })
}

fn spans_of(database: Database) -> List<Span> {
  database.pieces.map(piece => database.span_of(piece))
}

fn position_of(database: Database, change: Change) -> Size {
  database.changes.partition_point(each => each < change)
}

// Takes the lanes that each piece is present in, and returns those that each change is reached in.
fn reach(database: Database, spans: [Span], present_in: [u64]) -> List<u64> {
  var reached_in = List.filled(database.changes.size, u64(0))
  spread(edit reached_in, database, spans, present_in)
  reached_in
}

// Adds each change that the pieces lead to, from nothing or from one that's reached already.
fn spread(edit reached_in: [u64], database: Database, spans: [Span], present_in: [u64]) {
  for index, piece in database.pieces {
    span = spans[index]
    match piece.kind {
      :full => reached_in[span.end - 1] |= present_in[index]
      :partial => reached_in[span.end - 1] |= reached_in[span.start] & present_in[index]
      :log => for at in span.start + 1..span.end {
        reached_in[at] |= reached_in[at - 1] & present_in[index]
      }
    }
  }
}
