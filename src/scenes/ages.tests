// Whole drills with --max-age.
import json
import time { Timestamp }
import server/scenarios { remove_file, write_file }
import ../backups { BackedUpGroup, back_up_states }
import ../main { printed, run_drill, with_example, with_groups, with_shop }

test "a group that had to move earlier can be stale at that moment" with scenarios {
  orders = back_up_states("orders", 2, "orders/full-1 orders/log-1-2")
  with_shop([orders, back_up_states("billing", 1, "billing/full-1")], () => {
    remove_file("backups/orders/log-1-2")
    expect run_drill("--no-times --target 2020-01-01T02:00:00Z --max-age 59m") == printed(3, """
      shop: PASSED at 2020-01-01T01:00:00Z, 1h0m0s before its target
        STALE: more than 59m0s old
        gave up 2020-01-01T02:00:00Z: billing has no checkpoint then
        orders: verified at change 1
          used orders/full-1 (no substitute)
          DAMAGED orders/log-1-2 (no substitute): it can't be read: no such file or folder
        billing: verified at change 1
          used billing/full-1 (no substitute)

      degraded: 1 of 1 group passed
      """)
  })
}

test "sound backups are stale by the clock, unless a target is given" with scenarios {
  with_shop([back_up_states("orders", 2, "orders/full-1 mirror/full-1 orders/log-1-2")], () => {
    expect run_drill("--no-times --max-age 24h") == printed(3, """
      shop: PASSED at 2020-01-01T02:00:00Z
        STALE: more than 24h0m0s old
        orders: verified at change 2
          used orders/full-1
          used orders/log-1-2 (no substitute)

      degraded: 1 of 1 group passed
      """)
    expect run_drill("--no-times --max-age 24h --target 2020-01-02T02:00:00Z") == printed(0, """
      shop: PASSED at 2020-01-01T02:00:00Z
        orders: verified at change 2
          used orders/full-1
          used orders/log-1-2 (no substitute)

      clean: 1 of 1 group passed
      """)

    minutes_old = (Clock.now() - Timestamp.parse("2020-01-01T02:00:00Z").moment()) / 1m
    expect run_drill("--max-age {minutes_old - 1}m").exit_code == 3
    expect run_drill("--max-age {minutes_old + 2}m").exit_code == 0
    expect run_drill().exit_code == 0
  })
}

fn stale_in_json(options: Str) -> List<Bool> {
  written = json.parse(run_drill("--json {options}").stdout)
  written.root().deny_unknown_names(["verdict", "took_ms", "groups"])
  written.at("groups").items().map(group => group.at("stale").bool())
}

test "each group has its own age, and one that failed is checked but isn't stale" with scenarios {
  groups = [
    BackedUpGroup { name: "shop", members: [back_up_states("orders", 1, "orders/full-1")] },
    BackedUpGroup { name: "site", members: [back_up_states("pages", 2, "pages/full-2")] },
    BackedUpGroup { name: "mail", members: [back_up_states("inbox", 2, "inbox/log-1-2")] },
  ]

  with_groups(groups, () => {
    write_file("backups/inbox/log-1-2", "")
    expect run_drill("--no-times --max-age 1h --target 2020-01-01T02:00:01Z") == printed(1, """
      shop: PASSED at 2020-01-01T01:00:00Z
        STALE: more than 1h0m0s old
        orders: verified at change 1
          used orders/full-1 (no substitute)

      site: PASSED at 2020-01-01T02:00:00Z
        pages: verified at change 2
          used pages/full-2 (no substitute)

      mail: FAILED, with no common moment left
        gave up 2020-01-01T02:00:00Z: inbox has no unbroken chain to it
        inbox: not recovered
          DAMAGED inbox/log-1-2: its size is 0, which isn't the catalog's

      failed: 2 of 3 groups passed
      """)
    expect stale_in_json("--max-age 0s --target 2020-01-01T02:00:00Z") == [true, false, false]
    expect stale_in_json("") == [false, false, false]
  })
}

test "a --max-age that's negative or unreadable is refused by name" with scenarios {
  with_example(() => {
    result = run_drill("--max-age {each("soon", "-1h", "-1ns", "24", "''", "99999999999h")}")
    expect result.exit_code == 2 and result.stdout == "" and result.stderr.contains("--max-age")
  })
}
