// Judges what the drill found, and gathers it in a report. printing.stet writes that out.
import json { Json }
import time { Milliseconds, Timestamp }
import ./age { AgeLimit, MaxAge }
import ./audit { Audit }
import ./catalog { Change, Piece }
import ./damage { Finding }
import ./member { Member, Plan, is_file_of }
import ./moments { Run }
import ./recovery { Recovery, Setback }
import ./rehearsal { Coverage }
import ./schedule { GroupResult }
import ./substitutes

// `degraded` is a pass that met damage, had to settle for an earlier moment, or is stale. After an
// audit, so is one with an untried piece or a lost moment.
pub table Verdict | exit_code: u8 {
  clean           | 0
  degraded        | 3
  failed          | 1
}

pub data Report {
  verdict: Verdict,
  took_ms: Milliseconds?,
  without: List<Coverage>? = none,  // only in a rehearsal
  groups: List<GroupReport>,
  max_age: MaxAge? = none,
}

pub Report is Json { skip max_age }

pub data GroupReport {
  name: Text,
  verdict: Verdict,
  target: Timestamp?,
  recovered: Timestamp?,
  stale: Bool,
  took_ms: Milliseconds?,
  setbacks: List<Setback>,
  moments: List<Run>? = none,  // only after an audit
  databases: List<DatabaseReport>,
}

pub data DatabaseReport {
  name: Text,
  verified: Verified?,
  damaged: List<DamagedPiece>,
  untried: List<UntriedPiece>? = none,  // only after an audit
}

pub data Verified { change: Change, took_ms: Milliseconds?, chain: List<UsedPiece> }
pub data UsedPiece { file: Text, has_substitute: Bool }
pub data DamagedPiece { file: Text, reason: Text, has_substitute: Bool }
pub data UntriedPiece { file: Text, reason: Text }

// Every database was verified at the group's target, and no damage was found.
pub spec fn passed_without_damage(group: GroupResult) -> Bool {
  group.recovery.target is some(moment) and every each in group.recovery.members {
    each.findings.is_empty() and each.state is :verified(plan, _) and plan.goal.at == moment
  }
}

// Every piece was tried and found sound, and no moment is lost.
spec fn is_spotless(group: GroupResult, audits: [Audit]) -> Bool {
  (every each in audits, status in each.statuses { status is :sound }) and every moment: Timestamp {
    if moments.is_shared(moment, group.recovery.members) { is_restorable(moment, group, audits) }
  }
}

spec fn is_restorable(moment: Timestamp, group: GroupResult, audits: [Audit]) -> Bool {
  every index, searched in group.recovery.members {
    any goal in searched.database.checkpoints {
      goal.at == moment
        and audits.get(index) is some(found)
        and found.vouches_for(goal.change, searched)
    }
  }
}

fn is_stale(search: Recovery, age_limit: AgeLimit?) -> Bool {
  age_limit is some(limit) and search.recovered() is some(moment) and not limit.allows(moment)
}

// It names each piece that was found damaged, and the chain that was verified, if one was.
spec fn describes(report: DatabaseReport, searched: Member) -> Bool {
  report.name == searched.database.name
    and report.damaged.size == searched.findings.size
    and (every i, finding in searched.findings {
      is_file_of(finding.piece, report.damaged[i].file, searched)
    })
    and describes_restore(report, searched)
}

spec fn describes_restore(report: DatabaseReport, searched: Member) -> Bool {
  match searched.state {
    :verified(plan, _) => report.verified is some(restored)
      and restored.change == plan.goal.change
      and restored.chain.size == plan.steps.size
      and every i, piece in restored.chain { is_file_of(plan.steps[i].piece, piece.file, searched) }
    else => report.verified is none
  }
}

spec fn describes_all(reports: [DatabaseReport], group: GroupResult) -> Bool {
  reports.size == group.recovery.members.size
    and every i, report in reports { describes(report, group.recovery.members[i]) }
}

// It gives the chain that was verified, and just the pieces that were found damaged.
spec fn describes_audit(report: DatabaseReport, searched: Member, audited: Audit) -> Bool {
  report.name == searched.database.name
    and describes_restore(report, searched)
    and every file: Text {
      lists(report.damaged, file) == audited.blames(file, searched)
    }
}

spec fn lists(damaged: [DamagedPiece], file: Str) -> Bool {
  any piece in damaged { piece.file == file }
}

// It gives the restorable moments, and describes each database's audit.
spec fn describes_audits(report: GroupReport, group: GroupResult, audits: [Audit]) -> Bool {
  members = group.recovery.members
  report.moments is some(runs)
    and moments.are_right(runs, members, moment => is_restorable(moment, group, audits))
    and audits.size == members.size
    and report.databases.size == members.size
    and every i, database in report.databases { describes_audit(database, members[i], audits[i]) }
}

pub fn Report.new(
  results: [GroupResult],
  age_limit: AgeLimit?,
  took: Duration,
  audits: List<List<Audit>>? = none,
  without: List<Coverage>? = none,
) -> Report {
  require audits is not some(found) or found.size == results.size

  // The drill as a whole passes just if every group did, and is clean just if every group is.
  claim (result.verdict is :failed) == results.any(group => group.recovery.recovered() is none)
  claim (result.verdict is :clean) == every index, group in results {
    passed_without_damage(group)
      and not is_stale(group.recovery, age_limit)
      and (audits is not some(found) or is_spotless(group, found[index]))
  }

  claim result.without == without
  claim result.groups.size == results.size
  claim every index, group in result.groups {
    group.name == results[index].recovery.name
      and group.recovered == results[index].recovery.recovered()
      and group.stale == is_stale(results[index].recovery, age_limit)
      and if audits is some(found) {
        describes_audits(group, results[index], found[index])
      } else {
        describes_all(group.databases, results[index])
      }
  }

  groups = List.filled_by(results.size, index => {
    describe_group(
      results[index],
      age_limit,
      if audits is some(found) { found[index][..] } else { none },
    )
  })

  verdict: Verdict = if groups.any(group => group.verdict is :failed) {
    :failed
  } else if groups.any(group => group.verdict is :degraded) {
    :degraded
  } else {
    :clean
  }

  Report { verdict, took_ms: in_whole_ms(took), without, groups, max_age: age_limit?.max_age }
}

fn describe_group(group: GroupResult, age_limit: AgeLimit?, audits: [Audit]?) -> GroupReport {
  require audits is not some(found) or found.size == group.recovery.members.size
  claim result.name == group.recovery.name and result.target == group.recovery.target
  claim result.recovered == group.recovery.recovered()
  claim (result.verdict is :failed) == (result.recovered is none)
  claim result.stale == is_stale(group.recovery, age_limit)
  claim (result.verdict is :clean)
    == (passed_without_damage(group)
      and not result.stale
      and (audits is not some(found) or is_spotless(group, found)))
  claim if audits is some(found) {
    describes_audits(result, group, found)
  } else {
    describes_all(result.databases, group)
  }

  search = group.recovery
  recovered = search.recovered()
  stale = is_stale(search, age_limit)
  runs = audits.map(found => describe_moments(group, found))
  is_clean = recovered == search.target
    and not stale
    and search.members.all(each => each.findings.is_empty())
    and (audits is not some(found)
      or found.all(each => each.statuses.all(status => status is :sound)))
    and (runs is not some(listed) or listed.all(run => run.lost_for.is_empty()))

  GroupReport {
    name: search.name,
    verdict: if recovered is none { :failed } else if is_clean { :clean } else { :degraded },
    target: search.target,
    recovered,
    stale,
    took_ms: in_whole_ms(group.took),
    setbacks: search.setbacks,
    moments: runs,
    databases: List.filled_by(search.members.size, index => {
      searched = search.members[index]
      if audits is some(found) {
        describe_audit(searched, found[index])
      } else {
        describe_database(searched)
      }
    }),
  }
}

fn describe_moments(group: GroupResult, audits: [Audit]) -> List<Run> {
  proved require audits.size == group.recovery.members.size
  claim moments.are_right(result, group.recovery.members, at => is_restorable(at, group, audits))

  members = group.recovery.members
  restorable = List.filled_by(members.size, index => audits[index].restorable(members[index]))
  prove every moment: Timestamp {
    moments.is_restorable(moment, members, restorable) == is_restorable(moment, group, audits)
  }

  moments.find_runs(members, restorable)
}

fn describe_database(searched: Member) -> DatabaseReport {
  claim describes(result, searched)

  dead_ends = substitutes.dead_ends(searched)
  DatabaseReport {
    name: searched.database.name,
    verified: describe_restore(searched),
    damaged: describe_damage(searched.findings, searched.database.pieces, searched, dead_ends),
  }
}

fn describe_audit(searched: Member, audited: Audit) -> DatabaseReport {
  claim describes_audit(result, searched, audited)

  // The drill only has findings of its own if a piece went bad after it was audited.
  damaged = describe_damage(audited.findings(), audited.database.pieces, searched)
    + describe_damage(searched.findings, searched.database.pieces, searched)
  untried = audited.untried(searched).map(piece => describe_untried(piece, searched.space))
  DatabaseReport {
    name: searched.database.name,
    verified: describe_restore(searched),
    damaged: damaged.sorted_by(piece => piece.file[..]),
    untried: untried.sorted_by(piece => piece.file[..]),
  }
}

// A damaged piece has no substitute if it's all that some checkpoint lacks, or is a dead end.
fn describe_damage(
  findings: [Finding],
  pieces: [Piece],
  searched: Member,
  dead_ends: Set<Size> = Set(),
) -> List<DamagedPiece> {
  claim result.size == findings.size and every i, finding in findings {
    pieces.get(finding.piece) is some(piece) and piece.file == result[i].file
  }

  missing_links = substitutes.missing_links(findings, pieces, searched)
  findings.map(finding => DamagedPiece {
    file: pieces[finding.piece].file,
    reason: finding.damage.reason(),
    has_substitute: not missing_links.has(finding.piece) and not dead_ends.has(finding.piece),
  })
}

fn describe_untried(piece: Piece, space: Size) -> UntriedPiece {
  fits = piece.room() <= space
  reason = if fits { "no sound chain leads to it" } else { "it needs more scratch space" }
  UntriedPiece { file: piece.file, reason }
}

fn describe_restore(searched: Member) -> Verified? {
  :verified(plan, took) = searched.state else return none
  Verified {
    change: plan.goal.change,
    took_ms: in_whole_ms(took),
    chain: describe_chain(searched, plan),
  }
}

fn describe_chain(searched: Member, plan: Plan) -> List<UsedPiece> {
  database = searched.database
  is_sound = searched.sound_pieces()
  irreplaceable = Set.of(substitutes.irreplaceable_steps(database, is_sound, plan.steps))
  plan.steps.map(step => UsedPiece {
    file: database.pieces[step.piece].file,
    has_substitute: not irreplaceable.has(step),
  })
}

fn in_whole_ms(took: Duration) -> Duration { Duration.from_ms(took.ms()) }

pub fn Report.drop_times(edit self) {
  claim @verdict == old @verdict

  @took_ms = none
  for edit group in @groups {
    group.took_ms = none
    for edit database in group.databases {
      if edit database.verified is some(restored) { restored.took_ms = none }
    }
  }
}
