// One group's search for a moment at which all of its databases can be verified.
//
// The search only moves earlier once every database has been verified, or has run out of chains.
// That can cost some restores, but it makes the findings the same however the restores are
// scheduled.
part proofs/recovery

import time { Timestamp }
import ./catalog { Group }
import ./chains { Routes }
import ./damage { Finding }
import ./member { Member, Outcome, Plan }

pub type Obstacle = no_checkpoint | no_chain | no_room

// Why a moment was given up.
pub data Setback { moment: Timestamp, database: Text, obstacle: Obstacle }

pub type Recovery {
  pub readonly name: Text,
  pub readonly members: List<Member>,
  pub readonly target: Timestamp?,  // the newest checkpoint of any member, up to --target
  pub readonly aim: Timestamp?,     // the moment that it's trying, if any is left
  pub readonly setbacks: List<Setback> = [],
}
  claim @members.size > 0
  // Whatever is planned, running or verified is for the same moment.
  claim every each in @members {
    if member.plan_in(each.state) is some(plan) { @aim == plan.goal.at }
  }
  claim if @aim is some(moment) { @target is some(latest) and moment <= latest }
  // A moment is only given up if some database has no chain to it.
  claim @target is not some(latest) or is_latest(@aim, @members, latest)
  // The search only stops when it has passed, or has no moment left to try.
  claim @aim is none
    or @members.any(each => each.state is :waiting(_) | :running(_))
    or @members.all(each => each.state is :verified(_, _))
  claim every method { carries_on(old self, self) }
  claim every method except [finish, add_unread] { learns_nothing(old self, self) }

pub spec fn all_reach(members: [Member], moment: Timestamp) -> Bool {
  every each in members { each.reaches(moment) }
}

// Up to `latest`, the members can't all reach any moment after `chosen`. If that's none, they can't
// all reach any.
pub spec fn is_latest(chosen: Timestamp?, members: [Member], latest: Timestamp) -> Bool {
  every moment: Timestamp {
    if moment <= latest and all_reach(members, moment) { chosen is some(at) and moment <= at }
  }
}

// No database drops out of the group, and none forgets its damage.
pub spec fn carries_on(earlier: Recovery, later: Recovery) -> Bool {
  later.name == earlier.name
    and later.target == earlier.target
    and every_member(earlier, later, (_, was, now) => member.carries_on(was, now))
}

pub spec fn learns_nothing(earlier: Recovery, later: Recovery) -> Bool {
  every_member(earlier, later, (_, was, now) => member.learns_nothing(was, now))
}

// The outcome goes to the member at `restored`, and to no other.
pub spec fn learns(earlier: Recovery, later: Recovery, restored: Size, outcome: Outcome) -> Bool {
  every_member(earlier, later, (index, was, now) => {
    if index == restored {
      member.learns(was, now, outcome)
    } else {
      member.learns_nothing(was, now)
    }
  })
}

spec fn every_member(
  earlier: Recovery,
  later: Recovery,
  holds: fn(Int, Member, Member) -> Bool,
) -> Bool {
  later.members.size == earlier.members.size
    and every index, each in later.members { holds(index, earlier.members[index], each) }
}

// The group's search before any restore has ended.
pub spec fn is_fresh(search: Recovery, group: Group, space: Size, target_time: Timestamp?) -> Bool {
  search.name == group.name
    and is_newest(search.target, group, target_time)
    and search.members.size == group.databases.size
    and every index, each in search.members {
      each.database == group.databases[index]
        and each.space == space
        and each.findings.is_empty()
        and each.read_pieces.is_empty()
        and each.state is :no_plan | :waiting(_)
    }
}

// It's the newest checkpoint that any of the group's databases has, at or before `target_time`.
pub spec fn is_newest(target: Timestamp?, group: Group, target_time: Timestamp?) -> Bool {
  (every database in group.databases, each in database.checkpoints {
    if is_within(each.at, target_time) { target is some(moment) and each.at <= moment }
  })
    and (target is not some(moment)
      or is_within(moment, target_time) and any database in group.databases {
        any each in database.checkpoints { each.at == moment }
      })
}

spec fn is_within(moment: Timestamp, target_time: Timestamp?) -> Bool {
  target_time is not some(last) or moment <= last
}

pub fn Recovery.new(group: Group, space: Size, target_time: Timestamp?) -> Recovery {
  claim is_fresh(result, group, space, target_time)

  moments = group.databases.flat_map(database => database.checkpoints.map(each => each.at))
  target = moments.filter(moment => target_time is not some(last) or moment <= last).max()
  var members = group.databases.map(database => Member(database, space))
  var setbacks = List<Setback>(), aim: Timestamp? = none
  if target is some(moment) { aim = aim_at_or_before(edit members, moment, edit setbacks) }

  Recovery { name: group.name, members, target, aim, setbacks }
}

// The moment at which the group has passed, if it has.
pub fn Recovery.recovered(self) -> Timestamp? {
  claim if result is some(moment) {
    every each in @members { each.state is :verified(plan, _) and plan.goal.at == moment }
  }

  // Once the search is over, no later moment could have been recovered, nor any if it failed.
  claim if not @is_busy() and @target is some(latest) { is_latest(result, @members, latest) }

  if are_verified(@members) { @aim } else { none }
}

pub fn Recovery.is_busy(self) -> Bool { have_work(@members) }

fn are_verified(members: [Member]) -> Bool { members.all(each => each.state is :verified(_, _)) }

fn have_work(members: [Member]) -> Bool {
  members.any(each => each.state is :waiting(_) | :running(_))
}

// Starts the first waiting restore that fits in `free`, and says which member it's for.
pub fn Recovery.start(edit self, free: Size) -> (Size, Plan)? {
  claim if result is some((index, plan)) {
    plan.room <= free
      and index < @members.size
      and (old @members)[index].state == :waiting(plan)
      and @members[index].state == :running(plan)
  }

  claim every_member(old self, self, (index, was, now) => {
    now == was or result is some((started, _)) and started == index
  })

  claim if result is none {
    every each in @members { each.state is not :waiting(plan) or plan.room > free }
  }

  for index in 0..@members.size {
    if @members[index].start(free) is some(plan) { return (index, plan) }
  }

  none
}

pub fn Recovery.finish(edit self, index: Size, outcome: Outcome, took: Duration) {
  claim learns(old self, self, index, outcome)

  // This restore is over, and the others run on.
  claim every_member(old self, self, (other, was, now) => {
    member.running_plan(now) == if other == index { none } else { member.running_plan(was) }
  })

  @members[index].finish(outcome, took)
  proof stays_latest(old @members, @members, @aim, @target)
  if have_work(@members) or are_verified(@members) { return }
  latest = @aim else panic("a restore was running, so there's an aim")
  @aim = aim_at_or_before(edit @members, latest, edit @setbacks)
}

// Gives each member the damage of its pieces that no restore read. That changes no moment or chain.
pub fn Recovery.add_unread(edit self, found: [List<Finding>]) {
  require not @is_busy(), found.size == @members.size
  proved require every index, each in @members, finding in found[index] {
    not each.read_pieces.has(finding.piece)
  }

  claim @aim == old @aim and @setbacks == old @setbacks
  claim every_member(old self, self, (index, was, now) => member.gains(was, now, found[index]))

  for index, edit each in @members { each.add_unread(found[index]) }
  proof stays_latest(old @members, @members, @aim, @target)
}

// Plans every member for the latest moment that they can all reach, and returns that moment.
fn aim_at_or_before(
  edit members: List<Member>,
  latest: Timestamp,
  edit setbacks: List<Setback>,
) -> Timestamp? {
  proved require members.size > 0
  claim members.size == old members.size
  claim every index, each in members {
    member.carries_on((old members)[index], each) and each.findings == (old members)[index].findings
  }

  claim every each in members {
    if result is none {
      each.state is :no_plan
    } else {
      each.state is :waiting(plan) and plan.goal.at == result
    }
  }

  claim is_latest(result, members, latest) and (result is not some(moment) or moment <= latest)

  aim = latest_reachable(members, latest, edit setbacks)
  for edit each in members { each.aim_at(aim) }
  aim
}

// Returns the latest moment, up to `latest`, to which every member has a chain. On the way back, it
// notes each obstacle the first time that a member meets it.
fn latest_reachable(
  members: [Member],
  latest: Timestamp,
  edit setbacks: List<Setback>,
) -> Timestamp? {
  proved require members.size > 0
  claim if result is some(moment) { moment <= latest and all_reach(members, moment) }
  claim is_latest(result, members, latest)

  reaches = members.map(Reach.of)
  var noted = Set<(Size, Obstacle)>()
  moments = [latest] + shared_moments_before(members, latest)
  for tried, moment in moments {
    invariant every i in 0..tried { not all_reach(members, moments[i]) }

    var is_blocked = false
    for index, each in members {
      invariant is_blocked == any i in 0..index { not members[i].reaches(moment) }

      obstacle = reaches[index].obstacle(each, moment) else continue
      is_blocked = true
      if noted.add((index, obstacle)) {
        setbacks.push(Setback { moment, database: each.database.name, obstacle })
      }
    }

    if not is_blocked { return moment }
  }

  none
}

// The moments at which every member has a checkpoint, newest first.
fn shared_moments_before(members: [Member], end: Timestamp) -> List<Timestamp> {
  claim every moment in result { moment < end }
  claim every i in 0..result.size, j in 0..i { result[i] < result[j] }
  claim every moment: Timestamp {
    if moment < end and all_reach(members, moment) { result.has(moment) }
  }

  moments = members[0].database.checkpoints.map(checkpoint => checkpoint.at).reversed()
  moments.filter(moment => {
    moment < end and members.all(each => each.database.checkpoint_at(moment) is not none)
  })
}

// What a member can still reach, and what it could with more scratch space.
type Reach { in_space: Routes, in_any_space: Routes }

spec fn Reach.is_for(self, each: Member) -> Bool {
  every goal in each.database.checkpoints { @in_space.has(goal.change) == each.reaches(goal.at) }
}

fn Reach.of(each: Member) -> Reach {
  claim result.is_for(each)

  Reach { in_space: each.routes_in(each.space), in_any_space: each.routes_in(Size.largest()) }
}

fn Reach.obstacle(self, each: Member, moment: Timestamp) -> Obstacle? {
  proved require @is_for(each)
  claim (result is none) == each.reaches(moment)

  checkpoint = each.database.checkpoint_at(moment) else return :no_checkpoint
  if @in_space.has(checkpoint.change) { return none }
  if @in_any_space.has(checkpoint.change) { :no_room } else { :no_chain }
}
