// Whole drills: the chain that they choose, and the damage that they list and mark.
import json
import server/scenarios { remove_file, write_file }
import ../backups { back_up_states }
import ../catalog { Database }
import ../main { printed, run_drill, with_shop }

test "a mirror whose file is gone is damaged, and no substitute" with scenarios {
  with_shop([back_up_states("orders", 1, "orders/full-1 mirror/full-1")], () => {
    remove_file("backups/mirror/full-1")
    expect run_drill("--no-times") == printed(3, """
      shop: PASSED at 2020-01-01T01:00:00Z
        orders: verified at change 1
          used orders/full-1 (no substitute)
          DAMAGED mirror/full-1: it can't be read: no such file or folder

      degraded: 1 of 1 group passed
      """)
  })
}

test "unread pieces follow the other damage by name, even those after the target" with scenarios {
  files = "orders/full-1 orders/full-3 mirror/full-3 orders/log-1-3 archive/log-3-4"
  with_shop([back_up_states("orders", 4, files)], () => {
    write_file("backups/orders/full-1", "sta")
    write_file("backups/orders/full-3", "state X\n")
    remove_file("backups/archive/log-3-4")
    expect run_drill("--no-times --target 2020-01-01T03:00:00Z") == printed(3, """
      shop: PASSED at 2020-01-01T03:00:00Z
        orders: verified at change 3
          used mirror/full-3 (no substitute)
          DAMAGED orders/full-3: its checksum isn't the catalog's
          DAMAGED archive/log-3-4 (no substitute): it can't be read: no such file or folder
          DAMAGED orders/full-1 (no substitute): its size is 3, which isn't the catalog's

      degraded: 1 of 1 group passed
      """)
  })
}

test "a lost only copy has no substitute, though the target doesn't need it" with scenarios {
  with_shop([back_up_states("orders", 2, "orders/full-1 orders/full-2")], () => {
    remove_file("backups/orders/full-1")
    expect run_drill("--no-times") == printed(3, """
      shop: PASSED at 2020-01-01T02:00:00Z
        orders: verified at change 2
          used orders/full-2 (no substitute)
          DAMAGED orders/full-1 (no substitute): it can't be read: no such file or folder

      degraded: 1 of 1 group passed
      """)
  })
}

test "a damaged piece has no substitute if the detour leaps over its moment" with scenarios {
  files = "orders/full-1 orders/partial-1-2 orders/partial-2-3 orders/partial-1-3"
  var orders = back_up_states("orders", 3, files)
  orders.rewrite("orders/partial-1-3", "write 6 1\n3\n".repeat(3))
  with_shop([orders], () => {
    write_file("backups/orders/partial-1-2", "write 6 1\n9\n")
    expect run_drill("--no-times") == printed(3, """
      shop: PASSED at 2020-01-01T03:00:00Z
        orders: verified at change 3
          used orders/full-1 (no substitute)
          used orders/partial-1-3 (no substitute)
          DAMAGED orders/partial-1-2 (no substitute): its checksum isn't the catalog's

      degraded: 1 of 1 group passed
      """)
  })
}

test "lost partial copies are listed in the order that their chains were tried" with scenarios {
  orders = back_up_states("orders", 4, """
    orders/full-1 logs/log-2 logs/log-3 logs/log-4 old/partial-1-2 old/partial-1-3 old/partial-1-4
    """)
  with_shop([orders], () => {
    for change in 2..=4 { remove_file("backups/old/partial-1-{change}") }
    expect run_drill("--no-times") == printed(3, """
      shop: PASSED at 2020-01-01T04:00:00Z
        orders: verified at change 4
          used orders/full-1 (no substitute)
          used logs/log-2 (no substitute)
          used logs/log-3 (no substitute)
          used logs/log-4 (no substitute)
          DAMAGED old/partial-1-4: it can't be read: no such file or folder
          DAMAGED old/partial-1-3: it can't be read: no such file or folder
          DAMAGED old/partial-1-2: it can't be read: no such file or folder

      degraded: 1 of 1 group passed
      """)
  })
}

test "a malformed partial copy is replaced by a log" with scenarios {
  var orders = back_up_states("orders", 2, "orders/full-1 orders/partial-1-2 orders/log-1-2")
  orders.rewrite("orders/partial-1-2", "write 6 1\n2")
  with_shop([orders], () => {
    expect run_drill("--no-times") == printed(3, """
      shop: PASSED at 2020-01-01T02:00:00Z
        orders: verified at change 2
          used orders/full-1 (no substitute)
          used orders/log-1-2 (no substitute)
          DAMAGED orders/partial-1-2: its contents are malformed

      degraded: 1 of 1 group passed
      """)
  })
}

test "a wrong database is traced to a log in the middle of its chain" with scenarios {
  files = "orders/full-1 orders/log-1-2 other/log-1-2 orders/log-2-3"
  var orders = back_up_states("orders", 3, files)
  orders.rewrite("orders/log-1-2", "change 2\nwrite 0 1\n2\n")
  with_shop([orders], () => {
    expect run_drill("--no-times") == printed(3, """
      shop: PASSED at 2020-01-01T03:00:00Z
        orders: verified at change 3
          used orders/full-1 (no substitute)
          used other/log-1-2 (no substitute)
          used orders/log-2-3 (no substitute)
          DAMAGED orders/log-1-2: it gives the wrong database at change 2

      degraded: 1 of 1 group passed
      """)
  })
}

test "a database is restored even at the moments that another's lost files rule out"
    with scenarios {
  orders = back_up_states("orders", 3, "orders/full-1 orders/partial-1-2 orders/partial-1-3")
  var billing = back_up_states("billing", 3, "billing/full-1 billing/full-3 billing/partial-1-2")
  billing.rewrite("billing/partial-1-2", "write 0 1\n2\n")
  with_shop([orders, billing], () => {
    remove_file("backups/orders/partial-1-2")
    remove_file("backups/orders/partial-1-3")
    expect run_drill("--no-times") == printed(3, """
      shop: PASSED at 2020-01-01T01:00:00Z, 2h0m0s before its target
        gave up 2020-01-01T03:00:00Z: orders has no unbroken chain to it
        gave up 2020-01-01T02:00:00Z: orders has no unbroken chain to it
        gave up 2020-01-01T02:00:00Z: billing has no unbroken chain to it
        orders: verified at change 1
          used orders/full-1 (no substitute)
          DAMAGED orders/partial-1-3 (no substitute): it can't be read: no such file or folder
          DAMAGED orders/partial-1-2 (no substitute): it can't be read: no such file or folder
        billing: verified at change 1
          used billing/full-1 (no substitute)
          DAMAGED billing/partial-1-2 (no substitute): it gives the wrong database at change 2

      degraded: 1 of 1 group passed
      """)
  })
}

test "a log is joined at the full copy, and left at a target in another time zone" with scenarios {
  var orders = back_up_states("orders", 4, "orders/full-2 orders/log-0-4")
  orders.database =
    Database("orders", copy orders.database.checkpoints[1..], orders.database.pieces)
  orders.rewrite(
    "orders/log-0-4",
    "change 1\nresize 0\nchange 2\nchange 3\nresize 6\nwrite 6 2\n3\n\nchange 4\nwrite 6 1\n4\n",
  )
  with_shop([orders], () => {
    expect run_drill("--no-times --target 2020-01-01T04:30:00+01:00 --max-age 7d")
      == printed(0, """
        shop: PASSED at 2020-01-01T03:00:00Z
          orders: verified at change 3
            used orders/full-2 (no substitute)
            used orders/log-0-4 (no substitute)

        clean: 1 of 1 group passed
        """)
  })
}

test "a log that needs too much space moves its group earlier, which can make it stale"
    with scenarios {
  var orders = back_up_states("orders", 2, "orders/full-1 orders/log-1-2")
  orders.rewrite("orders/log-1-2", "change 2\nwrite 6 1\n2\n", peak_bytes: 2000)
  with_shop([orders], () => {
    options = "--no-times --target 2020-01-01T02:00:00Z --max-age 30m --json"
    expect run_drill(options) == printed(3, json.pretty(`
      {"verdict": "degraded", "groups": [{
        "name": "shop", "verdict": "degraded",
        "target": "2020-01-01T02:00:00Z", "recovered": "2020-01-01T01:00:00Z", "stale": true,
        "setbacks": [
          {"moment": "2020-01-01T02:00:00Z", "database": "orders", "obstacle": "no_room"}
        ],
        "databases": [{
          "name": "orders",
          "verified": {"change": 1, "chain": [{"file": "orders/full-1", "has_substitute": false}]},
          "damaged": []
        }]
      }]}
      `))
  })
}

test "a target before every checkpoint fails the group" with scenarios {
  with_shop([back_up_states("orders", 1, "orders/full-1")], () => {
    expect run_drill("--no-times --target 2020-01-01T00:59:59Z") == printed(1, """
      shop: FAILED, with no checkpoint to aim for
        orders: not recovered

      failed: 0 of 1 group passed
      """)
  })
}
