// Whole drills: the chain that they choose, and the damage that they list and mark.
import server/scenarios { remove_file, write_file }
import ../backups { back_up_states }
import ../main { printed, run_drill, with_shop }

test "a mirror whose file is gone is damaged, and no substitute" with scenarios {
  with_shop([back_up_states("orders", 1, "orders/full-1 mirror/full-1")], () => {
    remove_file("backups/mirror/full-1")
    expect run_drill("--no-times") == printed(3, """
      shop: PASSED at 2020-01-01T01:00:00Z
        orders: verified at change 1
          used orders/full-1 (no substitute)
          DAMAGED mirror/full-1: it can't be read: no such file or folder

      degraded: 1 of 1 group passed
      """)
  })
}

test "unread pieces follow the other damage by name, even those after the target" with scenarios {
  files = "orders/full-1 orders/full-3 mirror/full-3 orders/log-1-3 archive/log-3-4"
  with_shop([back_up_states("orders", 4, files)], () => {
    write_file("backups/orders/full-1", "sta")
    write_file("backups/orders/full-3", "state X\n")
    remove_file("backups/archive/log-3-4")
    expect run_drill("--no-times --target 2020-01-01T03:00:00Z") == printed(3, """
      shop: PASSED at 2020-01-01T03:00:00Z
        orders: verified at change 3
          used mirror/full-3 (no substitute)
          DAMAGED orders/full-3: its checksum isn't the catalog's
          DAMAGED archive/log-3-4 (no substitute): it can't be read: no such file or folder
          DAMAGED orders/full-1 (no substitute): its size is 3, which isn't the catalog's

      degraded: 1 of 1 group passed
      """)
  })
}

test "a lost only copy has no substitute, though the target doesn't need it" with scenarios {
  with_shop([back_up_states("orders", 2, "orders/full-1 orders/full-2")], () => {
    remove_file("backups/orders/full-1")
    expect run_drill("--no-times") == printed(3, """
      shop: PASSED at 2020-01-01T02:00:00Z
        orders: verified at change 2
          used orders/full-2 (no substitute)
          DAMAGED orders/full-1 (no substitute): it can't be read: no such file or folder

      degraded: 1 of 1 group passed
      """)
  })
}

test "a damaged piece has no substitute if the detour leaps over its moment" with scenarios {
  files = "orders/full-1 orders/partial-1-2 orders/partial-2-3 orders/partial-1-3"
  var orders = back_up_states("orders", 3, files)
  orders.rewrite("orders/partial-1-3", "write 6 1\n3\n".repeat(3))
  with_shop([orders], () => {
    write_file("backups/orders/partial-1-2", "write 6 1\n9\n")
    expect run_drill("--no-times") == printed(3, """
      shop: PASSED at 2020-01-01T03:00:00Z
        orders: verified at change 3
          used orders/full-1 (no substitute)
          used orders/partial-1-3 (no substitute)
          DAMAGED orders/partial-1-2 (no substitute): its checksum isn't the catalog's

      degraded: 1 of 1 group passed
      """)
  })
}

test "lost partial copies are listed in the order that their chains were tried" with scenarios {
  orders = back_up_states("orders", 4, """
    orders/full-1 logs/log-2 logs/log-3 logs/log-4 old/partial-1-2 old/partial-1-3 old/partial-1-4
    """)
  with_shop([orders], () => {
    for change in 2..=4 { remove_file("backups/old/partial-1-{change}") }
    expect run_drill("--no-times") == printed(3, """
      shop: PASSED at 2020-01-01T04:00:00Z
        orders: verified at change 4
          used orders/full-1 (no substitute)
          used logs/log-2 (no substitute)
          used logs/log-3 (no substitute)
          used logs/log-4 (no substitute)
          DAMAGED old/partial-1-4: it can't be read: no such file or folder
          DAMAGED old/partial-1-3: it can't be read: no such file or folder
          DAMAGED old/partial-1-2: it can't be read: no such file or folder

      degraded: 1 of 1 group passed
      """)
  })
}
