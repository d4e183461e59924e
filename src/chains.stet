// Finds the chains of pieces that restore one database.
part proofs/chains

import ./catalog { Change, Database, Piece }

// One piece's part in a chain. It takes the database from one change to a later one, or creates it
// if `from` is none.
pub data Step { piece: Size, from: Change?, to: Change }

// A copy is applied whole, but a log can be joined or left at any of its changes.
pub spec fn can_take(piece: Piece, step: Step) -> Bool {
  match piece.kind {
    :full => step.from is none and step.to == piece.through
    :partial => step.from is not none and step.from == piece.after and step.to == piece.through
    :log => step.from is some(from)
      and piece.after is some(after)
      and after <= from < step.to <= piece.through
  }
}

// The steps start with a full copy, each one picks up where the last left off, and they end at
// `change`.
pub spec fn is_chain(pieces: [Piece], steps: [Step], change: Change) -> Bool {
  steps.size > 0
    and (every step in steps {
      step.piece < pieces.size and can_take(pieces[step.piece], step)
    })
    and pieces[steps[0].piece].kind is :full
    and (every i in 1..steps.size { steps[i].from == steps[i - 1].to })
    and steps[steps.size - 1].to == change
}

pub spec data Chain { steps: List<Step> }

pub spec fn uses_only(steps: [Step], is_usable: [Bool]) -> Bool {
  every step in steps { is_usable.get(step.piece) == true }
}

// Some chain of usable pieces ends at `change`.
pub spec fn has_chain(pieces: [Piece], is_usable: [Bool], change: Change) -> Bool {
  any chain: Chain {
    is_chain(pieces, chain.steps, change) and uses_only(chain.steps, is_usable)
  }
}

// The last step of the cheapest chain to a change, and the bytes that the whole chain reads.
pub data Route { last: Step, bytes: i128 }

// The changes that can be reached, and how.
pub type Routes = Map<Change, Route>

// Each route ends with a real step of a usable piece, which starts from nothing or another route.
spec fn are_sound(routes: Routes, pieces: [Piece], is_usable: [Bool]) -> Bool {
  every change, route in routes {
    route.last.to == change and may_follow(routes, route.last, pieces, is_usable)
  }
}

spec fn may_follow(routes: Routes, step: Step, pieces: [Piece], is_usable: [Bool]) -> Bool {
  step.piece < pieces.size
    and step.piece < is_usable.size
    and is_usable[step.piece]
    and can_take(pieces[step.piece], step)
    and (step.from is not some(from) or routes.has(from))
}

// Finds the cheapest chain to every checkpoint, among the pieces that `is_usable` marks.
//
// One pass is enough, because the pieces are sorted by where they start. A chain in any other order
// has a log that also covers the step before it, and so is cheaper without that step.
pub fn find_routes(database: Database, is_usable: [Bool]) -> Routes {
  require is_usable.size == database.pieces.size
  claim are_sound(result, database.pieces, is_usable)
  claim every change in database.changes {
    result.has(change) == has_chain(database.pieces, is_usable, change)
  }

  var routes = Map<Change, Route>()
  for index, piece in database.pieces {
    invariant are_sound(routes, database.pieces, is_usable)
    invariant are_exhausted(index, routes, database, is_usable)

    if not is_usable[index] { continue }
    spec earlier = routes
    match piece.kind {
      :full => offer(edit routes, Step { piece: index, from: none, to: piece.through }, piece.bytes)
      :partial => if piece.after is some(base) and routes.get(base) is some(route) {
        step = Step { piece: index, from: base, to: piece.through }
        offer(edit routes, step, route.bytes + piece.bytes)
      }
      :log => offer_log(edit routes, database, index, proof_only(is_usable))
    }

    // This piece has nothing more to give, and it gave the earlier ones nothing new to do.
    prove is_exhausted(piece, routes, database.changes)
    prove piece.kind is :full or grew_from(piece.start(), earlier, routes, database.changes)
    prove every other in 0..index {
      if is_usable[other] {
        is_exhausted(database.pieces[other], routes, database.changes)
      }
    } by {
      if piece.kind is not :full {
        stays_exhausted(database.pieces[other], piece.start(), earlier, routes, database.changes)
      } else {
        prove database.pieces[other].kind is :full
      }
    }
  }

  proof routes_are_chains(routes, database, is_usable)
  routes
}

fn offer_log(
  edit routes: Routes,
  database: Database,
  index: Size,
  is_usable: ProofOnly<List<Bool>>,
) {
  proved require index < database.pieces.size and database.pieces[index].kind is :log
  proved require index < is_usable.size and is_usable[index]
  proved require are_sound(routes, database.pieces, is_usable)
  claim are_sound(routes, database.pieces, is_usable)
  claim is_exhausted(database.pieces[index], routes, database.changes)
  claim grew_from(database.pieces[index].start(), old routes, routes, database.changes)

  log = database.pieces[index]
  var entry: (Change, i128)? = none  // the cheapest place so far to join the log, and its cost
  span = database.span_of(log)
  for position in span.start..span.end {
    invariant if entry is some((from, _)) {
      routes.has(from) and any earlier in span.start..position { database.changes[earlier] == from }
    }

    invariant every earlier in span.start..position {
      entry is not none or not routes.has(database.changes[earlier])
    }

    invariant every later in span.start..position, earlier in span.start..later {
      if routes.has(database.changes[earlier]) { routes.has(database.changes[later]) }
    }

    change = database.changes[position]
    if entry is some((from, bytes)) {
      offer(edit routes, Step { piece: index, from, to: change }, bytes + log.bytes)
    }

    route = routes.get(change) else continue
    if entry is not some((_, bytes)) or route.bytes < bytes { entry = (change, route.bytes) }
  }
}

// On a tie the earlier offer stays, so a mirror is only read if the piece listed before it is bad.
fn offer(edit routes: Routes, last: Step, bytes: i128) {
  if routes.get(last.to) is some(known) and known.bytes <= bytes { return }
  routes[last.to] = Route { last, bytes }
}

pub fn cheapest_chain(database: Database, is_usable: [Bool], change: Change) -> List<Step>? {
  require is_usable.size == database.pieces.size
  claim if result is some(steps) { is_chain(database.pieces, steps, change) }
  claim if result is some(steps) { uses_only(steps, is_usable) }
  claim if database.changes.has(change) {
    (result is not none) == has_chain(database.pieces, is_usable, change)
  }

  routes = find_routes(database, is_usable)
  var step = (try routes.get(change)).last
  var steps: List<Step> = [step]
  while step.from is some(earlier) {
    invariant steps.size > 0 and steps[0].to == change and steps[steps.size - 1] == step
    invariant every each in steps { may_follow(routes, each, database.pieces, is_usable) }
    invariant every i in 1..steps.size { steps[i - 1].from == steps[i].to }

    step = (routes.get(earlier) else panic("a route starts from another route")).last
    steps.push(step)
  }

  steps.reverse()
  steps
}
