// Whole drills with --without.
import json
import server/scenarios { read_file, remove_file, write_file }
import ../backups { BackedUpGroup, Backups, back_up_states }
import ../catalog { Database, Piece }
import ../main { printed, refusal, run_audit, run_drill, with_groups, with_shop }

// Three hours of backups, listed in local/ and then again in offsite/.
fn at_two_sites(name: Str) -> Backups {
  files = ["local", "offsite"].flat_map(site => {
    ["full-1", "log-2", "log-3"].map(file => "{site}/{name}/{file}")
  })

  back_up_states(name, 3, files.join(" "))
}

test "a rehearsal is clean if the off-site copies are enough" with scenarios {
  with_shop([at_two_sites("orders"), at_two_sites("billing")], () => {
    expect run_drill("--no-times --without local") == printed(0, """
      without local: 6 pieces

      shop: PASSED at 2020-01-01T03:00:00Z
        orders: verified at change 3
          used offsite/orders/full-1 (no substitute)
          used offsite/orders/log-2 (no substitute)
          used offsite/orders/log-3 (no substitute)
        billing: verified at change 3
          used offsite/billing/full-1 (no substitute)
          used offsite/billing/log-2 (no substitute)
          used offsite/billing/log-3 (no substitute)

      clean: 1 of 1 group passed
      """)
  })
}

test "a rehearsal keeps its target, and moves earlier if a log has no mirror" with scenarios {
  var billing = at_two_sites("billing")
  billing.unlist(file => file == "offsite/billing/log-3")
  with_shop([at_two_sites("orders"), billing], () => {
    expect run_drill("--no-times --without local/") == printed(3, """
      without local: 6 pieces

      shop: PASSED at 2020-01-01T02:00:00Z, 1h0m0s before its target
        gave up 2020-01-01T03:00:00Z: billing has no unbroken chain to it
        orders: verified at change 2
          used offsite/orders/full-1 (no substitute)
          used offsite/orders/log-2 (no substitute)
        billing: verified at change 2
          used offsite/billing/full-1 (no substitute)
          used offsite/billing/log-2 (no substitute)

      degraded: 1 of 1 group passed
      """)
  })
}

test "a rehearsal's JSON has its paths just before the groups" with scenarios {
  orders = back_up_states("orders", 2, """
    local/orders/full-1 local/orders/log-2 local-2/orders/full-1 local-2/orders/log-2
    offsite/orders/full-1
    """)
  with_shop([orders], () => {
    expect run_drill("--no-times --without local --json") == printed(0, json.pretty(`
      {"verdict": "clean", "without": [{"path": "local", "pieces": 2}], "groups": [{
        "name": "shop", "verdict": "clean",
        "target": "2020-01-01T02:00:00Z", "recovered": "2020-01-01T02:00:00Z", "stale": false,
        "setbacks": [],
        "databases": [{
          "name": "orders",
          "verified": {"change": 2, "chain": [
            {"file": "local-2/orders/full-1", "has_substitute": true},
            {"file": "local-2/orders/log-2", "has_substitute": false}
          ]},
          "damaged": []
        }]
      }]}
      `))
    expect run_drill("--without local --json").stdout.cut_text("without").0.contains("took_ms")
  })
}

test "each --without has a line in the order given, which counts every group" with scenarios {
  groups = [
    BackedUpGroup { name: "shop", members: [at_two_sites("orders")] },
    BackedUpGroup { name: "wiki", members: [at_two_sites("pages")] },
  ]

  with_groups(groups, () => {
    paths = "--without offsite/orders/full-1 --without local --without local/orders"
    expect run_drill("--no-times {paths}") == printed(1, """
      without offsite/orders/full-1: 1 piece
      without local: 6 pieces
      without local/orders: 3 pieces

      shop: FAILED, with no common moment left
        gave up 2020-01-01T03:00:00Z: orders has no unbroken chain to it
        orders: not recovered

      wiki: PASSED at 2020-01-01T03:00:00Z
        pages: verified at change 3
          used offsite/pages/full-1 (no substitute)
          used offsite/pages/log-2 (no substitute)
          used offsite/pages/log-3 (no substitute)

      failed: 1 of 2 groups passed
      """)
  })
}

test "a piece that's set aside is no substitute for a damaged one" with scenarios {
  with_shop([at_two_sites("orders")], () => {
    write_file("backups/offsite/orders/log-3", "change 3\nwrite 6 1\n9\n")
    expect run_drill("--no-times --without local") == printed(3, """
      without local: 3 pieces

      shop: PASSED at 2020-01-01T02:00:00Z, 1h0m0s before its target
        gave up 2020-01-01T03:00:00Z: orders has no unbroken chain to it
        orders: verified at change 2
          used offsite/orders/full-1 (no substitute)
          used offsite/orders/log-2 (no substitute)
          DAMAGED offsite/orders/log-3 (no substitute): its checksum isn't the catalog's

      degraded: 1 of 1 group passed
      """)
  })
}

test "a rehearsal finds another chain to the target, and none past it" with scenarios {
  orders = back_up_states("orders", 3, """
    local/orders/full-1 local/orders/log-2 local/orders/log-3
    local/orders/full-2 local/orders/full-3
    """)
  with_shop([orders], () => {
    options = "--without local/orders/full-2 --target 2020-01-01T02:00:00Z"
    expect run_drill("--no-times {options}") == printed(0, """
      without local/orders/full-2: 1 piece

      shop: PASSED at 2020-01-01T02:00:00Z
        orders: verified at change 2
          used local/orders/full-1 (no substitute)
          used local/orders/log-2 (no substitute)

      clean: 1 of 1 group passed
      """)
  })
}

test "each path that covers no piece is named as it was given, with no report" with scenarios {
  with_shop([at_two_sites("orders")], () => {
    expect run_drill("--no-times --without local --without offsite/ord")
      == refusal(`--without "offsite/ord" covers no piece`)
    expect run_drill("--json --without local// --without ''")
      == refusal(`--without "local//" covers no piece; --without "" covers no piece`)
  })
}

test "a piece that's set aside is checked like any unread piece" with scenarios {
  with_shop([at_two_sites("orders"), at_two_sites("billing")], () => {
    remove_file("backups/local/orders/full-1")
    write_file("backups/local/billing/full-1", "XXXXXXXX")
    write_file("backups/local/billing/log-3", "")
    expect run_drill("--no-times --without local") == printed(3, """
      without local: 6 pieces

      shop: PASSED at 2020-01-01T03:00:00Z
        orders: verified at change 3
          used offsite/orders/full-1 (no substitute)
          used offsite/orders/log-2 (no substitute)
          used offsite/orders/log-3 (no substitute)
          DAMAGED local/orders/full-1: it can't be read: no such file or folder
        billing: verified at change 3
          used offsite/billing/full-1 (no substitute)
          used offsite/billing/log-2 (no substitute)
          used offsite/billing/log-3 (no substitute)
          DAMAGED local/billing/log-3: its size is 0, which isn't the catalog's

      degraded: 1 of 1 group passed
      """)
  })
}

test "mending a piece that's set aside also puts it back" with scenarios {
  orders = back_up_states("orders", 3, """
    local/orders/full-1 local/orders/log-2 local/orders/log-3
    offsite/orders/full-1 offsite/orders/log-2 vault/orders/full-1 archive/orders/full-1
    """)
  with_shop([orders], () => {
    remove_file("backups/local/orders/log-3")
    remove_file("backups/vault/orders/full-1")
    remove_file("backups/archive/orders/full-1")
    expect run_drill("--no-times --without local") == printed(3, """
      without local: 3 pieces

      shop: PASSED at 2020-01-01T02:00:00Z, 1h0m0s before its target
        gave up 2020-01-01T03:00:00Z: orders has no unbroken chain to it
        orders: verified at change 2
          used offsite/orders/full-1 (no substitute)
          used offsite/orders/log-2 (no substitute)
          DAMAGED archive/orders/full-1: it can't be read: no such file or folder
          DAMAGED local/orders/log-3 (no substitute): it can't be read: no such file or folder
          DAMAGED vault/orders/full-1: it can't be read: no such file or folder

      degraded: 1 of 1 group passed
      """)
  })
}

test "a piece that's set aside is still audited" with scenarios {
  with_shop([at_two_sites("orders")], () => {
    opening = """
      without local: 3 pieces

      shop: PASSED at 2020-01-01T03:00:00Z
        restorable: 2020-01-01T01:00:00Z to 2020-01-01T03:00:00Z, 3 moments
        orders: verified at change 3
          used offsite/orders/full-1 (no substitute)
          used offsite/orders/log-2 (no substitute)
          used offsite/orders/log-3 (no substitute)
      """
    expect run_audit("--without local") == printed(0, "{opening}\n\nclean: 1 of 1 group passed")

    write_file("backups/local/orders/full-1", "XXXXXXXX")
    expect run_audit("--without local") == printed(3, """
      {opening}
          DAMAGED local/orders/full-1: its checksum isn't the catalog's

      degraded: 1 of 1 group passed
      """)
  })
}

test "a set-aside piece leads an audit to others, but makes no moment restorable" with scenarios {
  orders = back_up_states("orders", 3, """
    local/orders/full-1 local/orders/log-2 local/orders/log-3
    offsite/orders/log-2 offsite/orders/full-3
    """)
  with_shop([orders], () => {
    expect run_audit("--without local") == printed(3, """
      without local: 3 pieces

      shop: PASSED at 2020-01-01T03:00:00Z
        LOST: 2020-01-01T01:00:00Z to 2020-01-01T02:00:00Z, 2 moments, for orders
        restorable: 2020-01-01T03:00:00Z to 2020-01-01T03:00:00Z, 1 moment
        orders: verified at change 3
          used offsite/orders/full-3 (no substitute)

      degraded: 1 of 1 group passed
      """)
  })
}

test "a catalog can't set a piece aside" with scenarios {
  with_shop([at_two_sites("orders")], () => {
    written = read_file("backups/catalog.json") else panic("it was just written")
    write_file("backups/catalog.json", written.replace(`"kind"`, `"is_set_aside":true,"kind"`))
    result = run_drill()
    expect result.exit_code == 2 and result.stderr.contains("isn't allowed here")
  })
}

test "a path of --without can't forge a line of the report" with scenarios {
  var orders = back_up_states("orders", 1, "full-1")
  forged = Piece { ..orders.database.pieces[0], file: "a\nclean/full-1" }
  orders.database = Database("orders", orders.database.checkpoints, [forged])
  with_shop([orders], () => {
    result = run_drill("--without 'a\nclean'")
    expect result.exit_code == 1 and not result.stdout.contains("\nclean")
  })
}
