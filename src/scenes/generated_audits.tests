// Compares whole audits of generated backups with the model in audit_model.tests.
import json
import random
import server/scenarios { run_command, write_file }
import ../audit_model { Expected }
import ../backups { BackedUpGroup, catalog_of }
import ../catalog { Database }
import ../main { with_shop }
import ../report { GroupReport, Report }
import ../samples { hour }

fn first_group(options: Str) -> GroupReport {
  result = run_command("backups --scratch scratch --json --no-times {options}")
  json.decode<Report>(result.stdout).groups[0]
}

fn expect_runs(group: GroupReport, databases: [Database], expected: [Expected]) {
  shared = List
    .filled_by(6, at => hour(at))
    .filter(moment => databases.all(each => each.checkpoints.any(point => point.at == moment)))
  losers = shared.map(moment => {
    [0, 1].filter(i => expected[i].lost.has(moment)).map(i => databases[i].name)
  })

  var done = 0
  for run in group.moments else panic("it was audited") {
    expect done == 0 or losers[done - 1] != run.lost_for
    expect losers[done..done + run.count].all(names => names == run.lost_for)
    expect (run.from, run.to) == (shared[done], shared[done + run.count - 1])
    done += run.count
  }

  expect done == shared.size
}

test "an audit agrees with the model, and then drills as if the damaged pieces weren't listed" (
  seed: u64,
) with scenarios {
  var rng = random.new(seed)
  drawn = ["b", "a"].map(name => audit_model.draw(name, edit rng))
  space = [4, 5, 6, 6, 12][rng.below(5)]
  options = "--space {space} --target {hour(rng.below(8) - 1)}"
  expected = drawn.map(each => audit_model.expected_of(each, space))
  with_shop(drawn.map(each => each.backups), () => {
    audited = first_group("--audit {options}")
    expect_runs(audited, drawn.map(each => each.backups.database), expected)

    var members = drawn.map(each => each.backups)
    for index, edit each in members {
      expect audited.databases[index].damaged == expected[index].damaged
      expect audited.databases[index].untried == expected[index].untried
      each.unlist(file => expected[index].damaged.any(bad => bad.file == file))
    }

    write_file("backups/catalog.json", catalog_of([BackedUpGroup { name: "shop", members }]))
    plain = first_group(options)
    expect (audited.recovered, audited.setbacks) == (plain.recovered, plain.setbacks)
    expect audited.databases.map(each => each.verified)
      == plain.databases.map(each => each.verified)

    is_spotless = expected.all(each => each.damaged.is_empty() and each.untried.is_empty())
      and audited.moments is some(runs)
      and runs.all(run => run.lost_for.is_empty())
    is_worse = plain.verdict is :clean and not is_spotless
    expect audited.verdict == if is_worse { :degraded } else { plain.verdict }
  })
}
