// Chooses the order in which an audit tries one database's pieces, and where each one starts.
//
// One pass over the pieces is enough, because they're sorted by where they start. A later piece can
// only lead on from a checkpoint that this one could have started from, or that's past it.
import ./audit { Audit, Status }
import ./catalog { Change, Database }
import ./chains { Step }
import ./damage { Damage }

pub type Survey {
  pub readonly database: Database,
  pub readonly space: Size,
  pub readonly statuses: List<Status>,
  pub readonly ways_in: Map<Change, Step> = Map(),  // a sound piece's step to each change reached
  cursor: Size = 0,                                 // how far the pass has come
  last_end: Change? = none,                         // where the last trial ended, if it went well
}

// `flaws` has what was found by reading each piece.
pub fn Survey.new(take database: Database, space: Size, flaws: [Damage?]) -> Survey {
  require flaws.size == database.pieces.size

  statuses = flaws.map(flaw => flaw.map(found => Status.damaged(found)) else :untried)
  Survey { database, space, statuses }
}

// Returns a piece to try, from the earliest checkpoint that it can start from, to its end.
pub fn Survey.next_trial(edit self) -> Step? {
  if @last_end.take() is some(change) and @trial_from(change) is some(trial) { return trial }
  while @cursor < @statuses.size {
    @cursor += 1
    if @trial_of(@cursor - 1) is some(trial) { return trial }
  }

  none
}

// A piece whose first checkpoint is `change` can't start any earlier, so it may go out of turn.
// Then logs in a row take one sweep, and their mirrors another.
fn Survey.trial_from(self, change: Change) -> Step? {
  earlier = @database.changes[..@database.changes.partition_point(each => each < change)]
  first = @database.pieces.partition_point(each => (each.after else -1) <= (earlier.last() else -1))
  end = @database.pieces.partition_point(each => (each.after else -1) <= change)
  for index in first..end {
    if @trial_of(index) is some(trial) { return trial }
  }

  none
}

fn Survey.trial_of(self, index: Size) -> Step? {
  piece = @database.pieces[index]
  if @statuses[index] is not :untried or piece.room() > @space { return none }
  if piece.kind is :full { return Step { piece: index, from: none, to: piece.through } }

  span = @database.span_of(piece)
  end = if piece.kind is :log { span.end - 1 } else { span.start + 1 }
  from = try @database.changes[span.start..end].first_where(change => @ways_in.has(change))
  Step { piece: index, from, to: piece.through }
}

// The changes with checkpoints that a step passes or ends at, in order.
pub fn stops_of(step: Step, database: Database) -> List<Change> {
  if database.pieces[step.piece].kind is not :log { return [step.to] }
  from = step.from else panic("only a full copy starts from nothing")
  start = database.changes.partition_point(change => change <= from)
  copy database.changes[start..database.changes.partition_point(change => change <= step.to)]
}

// The trial gave the right database at each of its stops.
pub fn Survey.accept(edit self, trial: Step) {
  @statuses[trial.piece] = :sound
  @last_end = trial.to

  var from = trial.from
  for to in stops_of(trial, @database) {
    way = Step { piece: trial.piece, from, to }
    if @ways_in.get(to) is not some(known) or cost(way, @database) < cost(known, @database) {
      @ways_in[to] = way
    }

    from = to
  }
}

// A full copy is the best way in, and then the shortest step, whose start is likeliest to be at
// hand.
fn cost(way: Step, database: Database) -> (Int, Size) {
  (way.to - (way.from else way.to), database.pieces[way.piece].bytes)
}

// If a sound piece has gone bad, the trials start over, so that none of them rests on it.
pub fn Survey.condemn(edit self, piece: Size, damage: Damage) {
  if @statuses[piece] is :sound {
    @statuses = @statuses.map(status => if status is :sound { Status.untried } else { status })
    @ways_in = Map()
    @cursor = 0
  }

  @statuses[piece] = :damaged(damage)
}

// Returns the steps to a change that was reached, from one that's at hand or else from nothing.
pub fn Survey.path_to(self, goal: Change, is_at_hand: fn(Change) -> Bool) -> List<Step> {
  var steps = List<Step>(), at: Change? = goal
  while at is some(change) and not is_at_hand(change) {
    way = @ways_in.get(change) else panic("a way in starts from a change that was reached")
    if edit steps.last() is some(later) and later.piece == way.piece {
      later.from = way.from
    } else {
      steps.push(way)
    }

    at = way.from
  }

  steps.reversed()
}

pub fn Survey.into_audit(take self) -> Audit {
  Audit {
    database: @database,
    space: @space,
    statuses: @statuses,
    rebuilt: Set.of(@ways_in.keys()),
  }
}
