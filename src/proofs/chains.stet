// Why one pass over the pieces finds a route to every checkpoint that has a chain.
part of chains

// The piece leads to no checkpoint that the routes lack.
spec fn is_exhausted(piece: Piece, routes: Routes, changes: [Change]) -> Bool {
  match piece.kind {
    :full => routes.has(piece.through)
    :partial => piece.after is not some(base) or not routes.has(base) or routes.has(piece.through)
    :log => every from in changes, to in changes {
      if piece.start() <= from < to <= piece.through and routes.has(from) { routes.has(to) }
    }
  }
}

// No route was lost, and each new one leads on from an old one that's no earlier than `start`.
spec fn grew_from(start: Int, earlier: Routes, later: Routes, changes: [Change]) -> Bool {
  (every change, _ in earlier { later.has(change) }) and every change, _ in later {
    earlier.has(change) or any from in changes { earlier.has(from) and start <= from < change }
  }
}

spec fn are_exhausted(count: Int, routes: Routes, database: Database, is_usable: [Bool]) -> Bool {
  every index, piece in database.pieces {
    if index < count and is_usable.get(index) == true {
      is_exhausted(piece, routes, database.changes)
    }
  }
}

// A piece that starts no earlier gives an exhausted one nothing new to do.
proof fn stays_exhausted(
  piece: Piece,
  start: Int,
  earlier: Routes,
  later: Routes,
  changes: [Change],
) {
  require is_exhausted(piece, earlier, changes), grew_from(start, earlier, later, changes)
  require piece.start() <= start
  claim is_exhausted(piece, later, changes)
}

// A chain may pass from one log to another between checkpoints, where there are no routes. So this
// shows that there's a route to `next`, the first checkpoint at or after the end of step `at`.
proof fn routes_keep_up(
  routes: Routes,
  database: Database,
  is_usable: [Bool],
  steps: [Step],
  end: Change,
  at: Int,
  next: Change,
) {
  require are_exhausted(database.pieces.size, routes, database, is_usable)
  require is_chain(database.pieces, steps, end), uses_only(steps, is_usable), 0 <= at < steps.size
  require database.changes.has(next), steps[at].to <= next
  require every change in database.changes { change < steps[at].to or next <= change }
  decreases at
  claim routes.has(next)

  step = steps[at]
  piece = database.pieces[step.piece]

  // So a route to where this step starts gives one to where it ends.
  prove is_exhausted(piece, routes, database.changes)
  if step.from is some(from) {
    if database.changes.first_where(change => change >= from) is some(joined) {
      routes_keep_up(routes, database, is_usable, steps, end, at - 1, joined)
    }
  }
}

proof fn chain_gives_route(routes: Routes, database: Database, is_usable: [Bool], change: Change) {
  require are_exhausted(database.pieces.size, routes, database, is_usable),
    database.changes.has(change)
  claim if has_chain(database.pieces, is_usable, change) { routes.has(change) }

  prove every chain: Chain {
    if is_chain(database.pieces, chain.steps, change) and uses_only(chain.steps, is_usable) {
      routes.has(change)
    }
  } by {
    routes_keep_up(routes, database, is_usable, chain.steps, change, chain.steps.size - 1, change)
  }
}

spec fn chain_to(change: Change, routes: Routes) -> Chain {
  decreases change

  route = routes.get(change) else return Chain { steps: [] }
  if route.last.from is some(from) and from < change {
    Chain { steps: chain_to(from, routes).steps + [route.last] }
  } else {
    Chain { steps: [route.last] }
  }
}

proof fn route_gives_chain(routes: Routes, pieces: [Piece], is_usable: [Bool], change: Change) {
  require are_sound(routes, pieces, is_usable), routes.has(change)
  decreases change
  claim is_chain(pieces, chain_to(change, routes).steps, change)
  claim uses_only(chain_to(change, routes).steps, is_usable)

  if routes[change].last.from is some(from) { route_gives_chain(routes, pieces, is_usable, from) }
}

proof fn routes_are_chains(routes: Routes, database: Database, is_usable: [Bool]) {
  require are_sound(routes, database.pieces, is_usable)
  require are_exhausted(database.pieces.size, routes, database, is_usable)
  claim every change in database.changes {
    routes.has(change) == has_chain(database.pieces, is_usable, change)
  } by {
    chain_gives_route(routes, database, is_usable, change)
    if routes.has(change) {
      route_gives_chain(routes, database.pieces, is_usable, change)
    }
  }
}
