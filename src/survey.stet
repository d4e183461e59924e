// Chooses the order in which an audit tries one database's pieces, and where each one starts.
//
// One pass over the pieces is enough, because they're sorted by where they start. A later piece can
// only lead on from a checkpoint that this one could have started from, or that's past it.
//
// Each piece that the pass tries begins a sweep, which goes on with a piece that starts where the
// last ended, for as long as there is one. So logs in a row take one sweep, and their mirrors
// another.
import ./audit { Audit, Status }
import ./catalog { Change, Database, before_any_change }
import ./chains { Step }
import ./damage { Damage }

// Where a survey has got to.
type Bookmark {
  next_in_turn: Size = 0,  // the piece that the pass considers next
  sweep: Sweep = Sweep {},
  next_further_on: Size = 0,  // the first waiting piece that starts later than the sweep did
}

// `start` is none if it began with a full copy. `end` is where it may go on from, if its last trial
// went well.
type Sweep { start: Change? = none, end: Change? = none }

pub type Survey {
  pub readonly database: Database,
  pub readonly room: Size,  // the scratch space that this audit's job has for one copy
  pub readonly statuses: List<Status>,
  pub readonly ways_in: Map<Change, Step> = Map(),  // a sound piece's step to each change reached
  bookmark: Bookmark = Bookmark {},
}
  claim @statuses.size == @database.pieces.size
  claim every change, way in @ways_in { way.to == change and @may_take(way, :sound) }
  claim every method { @database == old @database and @room == old @room }

// It's a real step from nothing or a change that was reached, and its piece fits and has this
// status.
pub spec fn Survey.may_take(self, step: Step, status: Status) -> Bool {
  @statuses.get(step.piece) == status
    and @database.pieces.get(step.piece) is some(piece)
    and piece.room() <= @room
    and chains.can_take(piece, step)
    and (step.from is not some(from) or @ways_in.has(from))
}

pub spec fn Survey.may_try(self, trial: Step) -> Bool {
  @may_take(trial, :untried) and trial.to == @database.pieces[trial.piece].through
}

// `flaws` has what was found by reading each piece.
pub fn Survey.new(take database: Database, room: Size, flaws: [Damage?]) -> Survey {
  require flaws.size == database.pieces.size

  statuses = flaws.map(flaw => flaw.map(found => Status.damaged(found)) else :untried)
  Survey { database, room, statuses }
}

// Returns a piece to try, from the earliest checkpoint that it can start from, to its end.
pub fn Survey.next_trial(edit self) -> Step? {
  claim if result is some(trial) { @may_try(trial) }
  claim @statuses == old @statuses and identical(@ways_in, old @ways_in)

  trial = try (@continue_sweep() else @begin_sweep())
  @look_further_on(trial)
  trial
}

fn Survey.begin_sweep(edit self) -> Step? {
  while @bookmark.next_in_turn < @statuses.size {
    index = @bookmark.next_in_turn
    @bookmark.next_in_turn += 1
    trial = @trial_of(index) else continue
    @bookmark.sweep = Sweep { start: trial.from }
    return trial
  }

  none
}

// A piece whose first checkpoint is the sweep's end can't start any earlier, so it may go out of
// turn.
fn Survey.continue_sweep(edit self) -> Step? {
  change = try @bookmark.sweep.end.take()
  earlier = @database.changes[..@database.changes.partition_point(each => each < change)]
  previous = earlier.last() else before_any_change
  first = @database.pieces.partition_point(each => each.start() <= previous)
  end = @database.pieces.partition_point(each => each.start() <= change)
  for index in first..end {
    if @trial_of(index) is some(trial) { return trial }
  }

  none
}

// Finds where the pass will move on to, so that the bench can keep that checkpoint as a sweep goes
// by it. A piece that's skipped here can't become the answer later, so the search never starts
// over.
fn Survey.look_further_on(edit self, trial: Step) {
  sweep_start = @bookmark.sweep.start else before_any_change
  edit index = @bookmark.next_further_on
  while @database.pieces.get(index) is some(piece) {
    is_waiting = @statuses[index] is :untried and index != trial.piece and piece.room() <= @room
    if is_waiting and piece.start() > sweep_start { return }
    index += 1
  }
}

// The checkpoints to come back to once a sweep ends: where the pass is, and where it goes next.
pub fn Survey.return_points(self) -> List<Change> {
  var points = List<Change>()
  if @bookmark.sweep.start is some(change) { points.push(change) }
  if @database.pieces.get(@bookmark.next_further_on) is some(piece) {
    points.push(@database.changes[@database.span_of(piece).start])
  }

  points
}

fn Survey.trial_of(self, index: Size) -> Step? {
  claim if result is some(trial) { @may_try(trial) }

  piece = @database.pieces[index]
  if @statuses[index] is not :untried or piece.room() > @room { return none }
  if piece.kind is :full { return Step { piece: index, from: none, to: piece.through } }

  span = @database.span_of(piece)
  end = if piece.kind is :log { span.end - 1 } else { span.start + 1 }
  from = try @database.changes[span.start..end].first_where(change => @ways_in.has(change))
  Step { piece: index, from, to: piece.through }
}

// The step passes or ends at this change's checkpoint. A partial copy leaps over those on its way.
pub spec fn is_stop(change: Change, step: Step, database: Database) -> Bool {
  if database.pieces.get(step.piece)?.kind == :log {
    database.changes.has(change)
      and change <= step.to
      and (step.from is not some(from) or from < change)
  } else {
    change == step.to
  }
}

pub fn stops_of(step: Step, database: Database) -> List<Change> {
  claim every i in 0..result.size, j in 0..i { result[j] < result[i] }
  claim every change: Change { result.has(change) == is_stop(change, step, database) }

  if database.pieces[step.piece].kind is not :log { return [step.to] }
  from = step.from else panic("only a full copy starts from nothing")
  start = database.changes.partition_point(change => change <= from)
  copy database.changes[start..database.changes.partition_point(change => change <= step.to)]
}

// The trial gave the right database at each of its stops.
pub fn Survey.accept(edit self, trial: Step) {
  proved require @may_try(trial)
  claim every index, status in @statuses {
    index == trial.piece or status == (old @statuses)[index]
  }

  claim every change, _ in @ways_in {
    (old @ways_in).has(change) or is_stop(change, trial, @database)
  }

  @statuses[trial.piece] = :sound
  @bookmark.sweep.end = trial.to

  stops = stops_of(trial, @database)
  for index, to in stops {
    invariant every change, way in @ways_in { way.to == change and @may_take(way, :sound) }
    invariant @may_take(trial, :sound) and (index == 0 or @ways_in.has(stops[index - 1]))

    from: Change? = if index == 0 { trial.from } else { stops[index - 1] }
    prove is_stop(to, trial, @database)
      and (index == 0 or is_stop(stops[index - 1], trial, @database))
    way = Step { piece: trial.piece, from, to }
    if @ways_in.get(to) is not some(known) or cost(way, @database) < cost(known, @database) {
      @ways_in[to] = way
    }
  }
}

// A full copy is the best way in, and then the shortest step, whose start is likeliest to be at
// hand.
fn cost(way: Step, database: Database) -> (Int, Size) {
  (way.to - (way.from else way.to), database.pieces[way.piece].bytes)
}

// If a sound piece has gone bad, the trials start over, so that none of them rests on it.
pub fn Survey.condemn(edit self, piece: Size, damage: Damage) {
  claim @statuses[piece] == :damaged(damage)
  claim every index, status in @statuses {
    was = (old @statuses)[index]
    index == piece or status == was or was is :sound and status is :untried
  }

  claim every change, _ in @ways_in { (old @ways_in).has(change) }

  if @statuses[piece] is :sound {
    @statuses = @statuses.map(status => if status is :sound { Status.untried } else { status })
    @ways_in = Map()
    @bookmark = Bookmark {}
  }

  @statuses[piece] = :damaged(damage)
}

// Returns the steps to a change that was reached, from one that's at hand or else from nothing.
pub fn Survey.path_to(self, goal: Change, is_at_hand: fn(Change) -> Bool) -> List<Step> {
  claim every step in result { @may_take(step, :sound) }
  claim every i in 1..result.size { result[i].from == result[i - 1].to }
  claim result.last() is not some(step) or step.to == goal

  var steps = List<Step>(), at: Change? = goal
  while at is some(change) and not is_at_hand(change) {
    invariant every step in steps { @may_take(step, :sound) }
    invariant every i in 1..steps.size { steps[i - 1].from == steps[i].to }
    invariant if steps.is_empty() {
      at == goal
    } else {
      steps[0].to == goal and at == steps[steps.size - 1].from
    }

    way = @ways_in.get(change) else panic("a way in starts from a change that was reached")
    if edit steps.last() is some(later) and later.piece == way.piece {
      later.from = way.from
    } else {
      steps.push(way)
    }

    at = way.from
  }

  steps.reversed()
}

pub fn Survey.into_audit(take self) -> Audit {
  Audit { database: @database, statuses: @statuses, rebuilt: Set.of(@ways_in.keys()) }
}
