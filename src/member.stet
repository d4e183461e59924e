// One database's part in the drill: its plan, and the pieces that it has found damaged.
import time { Timestamp }
import ./catalog { Checkpoint, Database }
import ./chains { Chain, Routes, Step }
import ./damage { Finding }

// `room` is the scratch space that the restore needs.
pub data Plan { goal: Checkpoint, steps: List<Step>, room: Size }

pub type Findings = List<Finding> where it.size > 0
pub type Outcome = verified | damaged(Findings)

// A chain that met damage, and the steps whose pieces its restore blamed.
pub data BrokenChain { steps: List<Step>, breaks: List<Step> }

pub type State = no_plan | waiting(Plan) | running(Plan) | verified(Plan, took: Duration)

pub type Member {
  pub readonly database: Database,
  pub readonly space: Size,                   // the size of the whole scratch space
  pub readonly findings: List<Finding> = [],  // in the order that they were found
  pub readonly broken_chains: List<BrokenChain> = [],
  pub readonly read_pieces: Set<Size> = Set(),  // those that a restore has read, or tried to
  pub readonly state: State = :no_plan,
}
  claim if plan_in(@state) is some(plan) { is_safe(plan, @database, @findings, @space) }
  claim if @state is :verified(plan, _) {
    every step in plan.steps { @read_pieces.has(step.piece) }
  }
  claim every method { carries_on(old self, self) }
  claim every method except [finish, add_unread] { learns_nothing(old self, self) }

// It's still the same database, and no damage has been forgotten.
pub spec fn carries_on(earlier: Member, later: Member) -> Bool {
  later.database == earlier.database
    and later.space == earlier.space
    and earlier.findings.is_prefix_of(later.findings)
}

// No piece is newly read or blamed, and nothing is newly verified.
pub spec fn learns_nothing(earlier: Member, later: Member) -> Bool {
  later.findings == earlier.findings
    and later.read_pieces == earlier.read_pieces
    and (later.state is not :verified(_, _) or later.state == earlier.state)
}

// Just the pieces that the restore blamed are added to the findings. The database only counts as
// verified if the restore said so, and then for the plan that was running.
pub spec fn learns(earlier: Member, later: Member, outcome: Outcome) -> Bool {
  reads_its_plan(earlier, later) and match outcome {
    :verified => later.findings == earlier.findings
      and (later.state is not :verified(plan, _) or earlier.state == :running(plan))
    :damaged(found) =>
      later.state is not :verified(_, _) and later.findings == earlier.findings + found
  }
}

// Just the pieces of the plan that was running newly count as read.
spec fn reads_its_plan(earlier: Member, later: Member) -> Bool {
  earlier.state is :running(plan) and every piece: Size {
    later.read_pieces.has(piece)
      == (earlier.read_pieces.has(piece) or any step in plan.steps { step.piece == piece })
  }
}

// These findings are added, and nothing else changes.
pub spec fn gains(earlier: Member, later: Member, found: [Finding]) -> Bool {
  carries_on(earlier, later)
    and later.findings == earlier.findings + found
    and later.broken_chains == earlier.broken_chains
    and later.read_pieces == earlier.read_pieces
    and later.state == earlier.state
}

pub spec fn plan_in(state: State) -> Plan? {
  match state {
    :no_plan => none
    :waiting(plan) | :running(plan) | :verified(plan, _) => plan
  }
}

// The plan that a worker is carrying out, if there is one.
pub spec fn running_plan(each: Member) -> Plan? {
  if each.state is :running(plan) { plan } else { none }
}

// The plan is a whole chain to one of the database's checkpoints. It has no piece that was found
// damaged or is set aside, and asks for enough room, but no more than there is.
pub spec fn is_safe(plan: Plan, database: Database, findings: [Finding], space: Size) -> Bool {
  database.checkpoints.has(plan.goal)
    and chains.is_chain(database.pieces, plan.steps, plan.goal.change)
    and (every step in plan.steps, finding in findings { step.piece != finding.piece })
    and (every step in plan.steps { not database.pieces[step.piece].is_set_aside })
    and (every step in plan.steps { database.pieces[step.piece].room() <= plan.room })
    and plan.room <= space
}

// The piece fits in the scratch space, isn't set aside, and hasn't been found damaged.
pub spec fn may_use(index: Size, database: Database, findings: [Finding], space: Size) -> Bool {
  database.pieces.get(index) is some(piece)
    and piece.room() <= space
    and not piece.is_set_aside
    and every finding in findings { finding.piece != index }
}

// The database has a checkpoint at this moment, and some chain of such pieces leads to it.
pub spec fn can_reach(
  database: Database,
  findings: [Finding],
  space: Size,
  moment: Timestamp,
) -> Bool {
  any goal in database.checkpoints {
    goal.at == moment and any chain: Chain {
      chains.is_chain(database.pieces, chain.steps, goal.change)
        and every step in chain.steps { may_use(step.piece, database, findings, space) }
    }
  }
}

pub spec fn Member.reaches(self, moment: Timestamp) -> Bool {
  can_reach(@database, @findings, @space, moment)
}

pub spec fn is_file_of(index: Size, file: Str, searched: Member) -> Bool {
  searched.database.pieces.get(index) is some(piece) and piece.file == file
}

spec fn marks_usable(
  is_usable: [Bool],
  database: Database,
  findings: [Finding],
  space: Size,
) -> Bool {
  is_usable.size == database.pieces.size and every index in 0..database.pieces.size {
    is_usable[index] == may_use(index, database, findings, space)
  }
}

pub fn Member.new(take database: Database, space: Size) -> Member { Member { database, space } }

// Marks the pieces that fit in `space`, and are neither set aside nor among the findings.
fn usable_pieces(database: Database, findings: [Finding], space: Size) -> List<Bool> {
  claim marks_usable(result, database, findings, space)

  var is_usable = database.pieces.map(piece => piece.room() <= space and not piece.is_set_aside)
  for finding in findings { is_usable[finding.piece] = false }
  is_usable
}

// Marks the pieces that are left to restore from, and so to be part of a substitute.
pub fn Member.sound_pieces(self) -> List<Bool> {
  claim marks_usable(result, @database, @findings, @space)
  claim every index, is_sound in result {
    not is_sound
      or not @database.pieces[index].is_set_aside
        and every finding in @findings { finding.piece != index }
  }

  usable_pieces(@database, @findings, @space)
}

// The routes that avoid the findings, and fit in `space`.
pub fn Member.routes_in(self, space: Size) -> Routes {
  claim every goal in @database.checkpoints {
    result.has(goal.change) == can_reach(@database, @findings, space, goal.at)
  }

  is_usable = usable_pieces(@database, @findings, space)
  chains.find_routes(@database, is_usable)
}

// Drops whatever was planned or verified, and plans for `aim` if there's a chain to it.
pub fn Member.aim_at(edit self, aim: Timestamp?) {
  claim @state is :no_plan or @state is :waiting(plan) and aim == plan.goal.at
  claim (@state is :waiting(_)) == (aim is some(moment) and @reaches(moment))

  @state = :no_plan
  if aim is some(moment) and plan_for(@database, @findings, @space, moment) is some(plan) {
    @state = :waiting(plan)
  }
}

fn plan_for(database: Database, findings: [Finding], space: Size, moment: Timestamp) -> Plan? {
  claim if result is some(plan) {
    plan.goal.at == moment and is_safe(plan, database, findings, space)
  }

  claim (result is not none) == can_reach(database, findings, space, moment)

  goal = try database.checkpoint_at(moment)
  is_usable = usable_pieces(database, findings, space)
  steps = try chains.cheapest_chain(database, is_usable, goal.change)
  room = steps.map(step => database.pieces[step.piece].room()).max() else panic("it has a step")
  Plan { goal, steps, room }
}

// Starts the waiting plan, if it fits in the space that's free.
pub fn Member.start(edit self, free: Size) -> Plan? {
  claim if result is some(plan) { plan.room <= free and @state == :running(plan) }
  claim (result is not none) == (old @state is :waiting(plan) and plan.room <= free)
  claim result is not none or @state == old @state
  claim plan_in(@state) == plan_in(old @state)

  // Every member is asked for each job, so the plan is only copied once it's known to fit.
  :waiting(planned) = @state else return none
  if planned.room > free { return none }
  plan = copy planned
  @state = :running(plan)
  plan
}

// After damage, this looks for another chain to the same moment.
pub fn Member.finish(edit self, outcome: Outcome, took: Duration) {
  claim (@state is :verified(_, _)) == (outcome is :verified)
  claim learns(old self, self, outcome) and running_plan(self) is none
  claim if plan_in(@state) is some(plan) {
    old @state is :running(tried) and plan.goal.at == tried.goal.at
  }

  claim if outcome is :damaged(_) and old @state is :running(tried) {
    (@state is :waiting(_)) == @reaches(tried.goal.at)
  }

  :running(plan) = copy @state else panic("only a running restore can finish")

  // All of the chain has been read by now, even past a damaged piece.
  @read_pieces.extend(plan.steps.map(step => step.piece))
  match outcome {
    :verified => @state = :verified(plan, took)
    :damaged(found) => {
      @state = :no_plan
      blamed = Set.of(found.map(finding => finding.piece))
      breaks = plan.steps.filter(step => blamed.has(step.piece))
      @broken_chains.push(BrokenChain { steps: plan.steps, breaks })
      @findings.extend(found)
      @aim_at(plan.goal.at)
    }
  }
}

// Once the search is over, this adds the damage of pieces that no restore read.
pub fn Member.add_unread(edit self, found: [Finding]) {
  proved require @state is :no_plan | :verified(_, _)
  proved require every finding in found { not @read_pieces.has(finding.piece) }
  claim gains(old self, self, found)

  @findings.extend(found)
}
