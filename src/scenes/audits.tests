// Whole drills with --audit.
import json
import server/scenarios { remove_file, write_file }
import ../backups { BackedUpGroup, back_up_states }
import ../catalog { Database }
import ../main { printed, run_audit, run_drill, with_groups, with_shop }

test "an audit of sound backups is clean" with scenarios {
  files = "orders/full-1 orders/mirror-1 orders/log-0-3 orders/partial-1-3"
  var billing = back_up_states("billing", 3, "billing/full-1 billing/log-1-3")
  checkpoints = billing.database.checkpoints.filter(each => each.change != 2)
  billing.database = Database("billing", checkpoints, billing.database.pieces)
  with_shop([back_up_states("orders", 3, files), billing], () => {
    expect run_audit() == printed(0, """
      shop: PASSED at 2020-01-01T03:00:00Z
        restorable: 2020-01-01T01:00:00Z to 2020-01-01T03:00:00Z, 2 moments
        orders: verified at change 3
          used orders/full-1
          used orders/partial-1-3
        billing: verified at change 3
          used billing/full-1 (no substitute)
          used billing/log-1-3 (no substitute)

      clean: 1 of 1 group passed
      """)
  })
}

test "an audit finds the rot that a drill's one chain misses" with scenarios {
  files = "orders/full-1 orders/log-1-2 orders/log-2-3 orders/full-4 orders/mirror-4"
  with_shop([back_up_states("orders", 4, files)], () => {
    write_file("backups/orders/log-1-2", "change 2\nwrite 6 1\n9\n")
    write_file("backups/orders/mirror-4", "state 9\n")
    expect run_audit() == printed(3, """
      shop: PASSED at 2020-01-01T04:00:00Z
        restorable: 2020-01-01T01:00:00Z to 2020-01-01T01:00:00Z, 1 moment
        LOST: 2020-01-01T02:00:00Z to 2020-01-01T03:00:00Z, 2 moments, for orders
        restorable: 2020-01-01T04:00:00Z to 2020-01-01T04:00:00Z, 1 moment
        orders: verified at change 4
          used orders/full-4 (no substitute)
          DAMAGED orders/log-1-2 (no substitute): its checksum isn't the catalog's
          DAMAGED orders/mirror-4: its checksum isn't the catalog's
          UNTRIED orders/log-2-3: no sound chain leads to it

      degraded: 1 of 1 group passed
      """)
    expect run_drill("--no-times") == printed(0, """
      shop: PASSED at 2020-01-01T04:00:00Z
        orders: verified at change 4
          used orders/full-4

      clean: 1 of 1 group passed
      """)
    expect not ["moments", "untried"].any(name => run_drill("--json").stdout.contains(name))
  })
}

test "a log whose mistake is covered later is dropped whole" with scenarios {
  var orders = back_up_states("orders", 4, "orders/full-1 orders/log-1-4 orders/partial-2-4")
  changes = "change 2\nwrite 6 1\n2\nchange 3\nwrite 6 1\n9\nchange 4\nwrite 6 1\n4\n"
  orders.rewrite("orders/log-1-4", changes)
  with_shop([orders], () => {
    expect run_audit() == printed(3, """
      shop: PASSED at 2020-01-01T01:00:00Z, 3h0m0s before its target
        gave up 2020-01-01T04:00:00Z: orders has no unbroken chain to it
        restorable: 2020-01-01T01:00:00Z to 2020-01-01T01:00:00Z, 1 moment
        LOST: 2020-01-01T02:00:00Z to 2020-01-01T04:00:00Z, 3 moments, for orders
        orders: verified at change 1
          used orders/full-1 (no substitute)
          DAMAGED orders/log-1-4 (no substitute): it gives the wrong database at change 3
          UNTRIED orders/partial-2-4: no sound chain leads to it

      degraded: 1 of 1 group passed
      """)
  })
}

test "an audit looks past the target, and reads the pieces that don't fit" with scenarios {
  var orders = back_up_states("orders", 4, """
    orders/full-1 orders/partial-1-2 orders/log-1-2 orders/log-2-3 orders/partial-3-4 orders/log-1-4
    """)
  orders.rewrite("orders/partial-1-2", "write 0 7\nSTATE 2\n")
  orders.rewrite("orders/partial-3-4", "write 6 1\n4\n", peak_bytes: 2000)
  orders.rewrite("orders/log-1-4", "change 2\nwrite 6 1\n2\nchange 4\nwrite 6 1\n4\n", 2000)
  with_shop([orders], () => {
    expect run_audit("--target 2020-01-01T02:00:00Z") == printed(3, """
      shop: PASSED at 2020-01-01T02:00:00Z
        restorable: 2020-01-01T01:00:00Z to 2020-01-01T03:00:00Z, 3 moments
        LOST: 2020-01-01T04:00:00Z to 2020-01-01T04:00:00Z, 1 moment, for orders
        orders: verified at change 2
          used orders/full-1 (no substitute)
          used orders/log-1-2 (no substitute)
          DAMAGED orders/log-1-4: its change numbers break off after 2
          DAMAGED orders/partial-1-2: it gives the wrong database at change 2
          UNTRIED orders/partial-3-4: it needs more scratch space

      degraded: 1 of 1 group passed
      """)
  })
}

test "a group that fails is audited too" with scenarios {
  orders = back_up_states("orders", 3, "orders/full-1 orders/log-1-2 orders/log-2-3")
  var billing = back_up_states("billing", 3, "billing/full-1 billing/full-3")
  billing.rewrite("billing/full-1", "state 9\n")
  pages = back_up_states("pages", 3, "pages/full-1 pages/partial-1-3")
  groups = [
    BackedUpGroup { name: "shop", members: [orders, billing] },
    BackedUpGroup { name: "wiki", members: [pages] },
  ]

  with_groups(groups, () => {
    remove_file("backups/orders/log-1-2")
    remove_file("backups/orders/log-2-3")
    expect run_audit(each("-j 1", "-j 4")) == printed(1, """
      shop: FAILED, with no common moment left
        gave up 2020-01-01T03:00:00Z: orders has no unbroken chain to it
        gave up 2020-01-01T02:00:00Z: billing has no unbroken chain to it
        LOST: 2020-01-01T01:00:00Z to 2020-01-01T01:00:00Z, 1 moment, for billing
        LOST: 2020-01-01T02:00:00Z to 2020-01-01T02:00:00Z, 1 moment, for orders, billing
        LOST: 2020-01-01T03:00:00Z to 2020-01-01T03:00:00Z, 1 moment, for orders
        orders: not recovered
          DAMAGED orders/log-1-2 (no substitute): it can't be read: no such file or folder
          DAMAGED orders/log-2-3: it can't be read: no such file or folder
        billing: not recovered
          DAMAGED billing/full-1 (no substitute): it gives the wrong database at change 1

      wiki: PASSED at 2020-01-01T03:00:00Z
        restorable: 2020-01-01T01:00:00Z to 2020-01-01T01:00:00Z, 1 moment
        LOST: 2020-01-01T02:00:00Z to 2020-01-01T02:00:00Z, 1 moment, for pages
        restorable: 2020-01-01T03:00:00Z to 2020-01-01T03:00:00Z, 1 moment
        pages: verified at change 3
          used pages/full-1 (no substitute)
          used pages/partial-1-3 (no substitute)

      failed: 1 of 2 groups passed
      """)
  })
}

test "an audit's JSON has its moments and untried pieces in their places" with scenarios {
  var orders = back_up_states("orders", 3, "orders/full-1 orders/partial-1-2 orders/log-2-3")
  orders.rewrite("orders/partial-1-2", "resize 9\nresize 8\nwrite 6 1\n2\n")
  with_shop([orders], () => {
    expect run_audit("--json") == printed(3, json.pretty(`
      {"verdict": "degraded", "groups": [{
        "name": "shop", "verdict": "degraded",
        "target": "2020-01-01T03:00:00Z", "recovered": "2020-01-01T01:00:00Z", "stale": false,
        "setbacks": [
          {"moment": "2020-01-01T03:00:00Z", "database": "orders", "obstacle": "no_chain"}
        ],
        "moments": [
          {"from": "2020-01-01T01:00:00Z", "to": "2020-01-01T01:00:00Z", "count": 1,
            "lost_for": []},
          {"from": "2020-01-01T02:00:00Z", "to": "2020-01-01T03:00:00Z", "count": 2,
            "lost_for": ["orders"]}
        ],
        "databases": [{
          "name": "orders",
          "verified": {"change": 1, "chain": [{"file": "orders/full-1", "has_substitute": false}]},
          "damaged": [{
            "file": "orders/partial-1-2",
            "reason": "it makes the database larger than its peak_bytes",
            "has_substitute": false
          }],
          "untried": [{"file": "orders/log-2-3", "reason": "no sound chain leads to it"}]
        }]
      }]}
      `))
  })
}

test "an untried piece is enough to degrade an audit" with scenarios {
  with_shop([back_up_states("orders", 1, "orders/full-1 orders/log-0-1")], () => {
    expect run_drill().exit_code == 0 and run_audit().exit_code == 3
  })
}

test "a lost moment degrades an audit, even if it is after the target" with scenarios {
  with_shop([back_up_states("orders", 2, "orders/full-1")], () => {
    options = "--target 2020-01-01T01:00:00Z"
    expect run_drill(options).exit_code == 0 and run_audit(options).exit_code == 3
  })
}
