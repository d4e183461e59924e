import ./catalog { Database, Group }
import ./report { group_with_copy_at, report_on, report_on_groups, shop }
import ./samples { hourly }

test "the text gives the moment, the time taken and the pieces with no substitute" {
  expect as_text(report_on(shop(), "log-3-5")) == """
    shop: PASSED at 1970-01-01T03:00:00Z, 2h0m0s before its target, in 4s
      gave up 1970-01-01T05:00:00Z: orders has no unbroken chain to it
      gave up 1970-01-01T04:00:00Z: billing has no unbroken chain to it
      orders: verified at change 3, in 1s
        used full-0 (no substitute)
        used partial-0-3
        DAMAGED log-3-5 (no substitute): its checksum isn't the catalog's
      billing: verified at change 3, in 1s
        used full-3 (no substitute)

    degraded: 1 of 1 group passed, in 4s

    """
}

test "a clean pass doesn't speak of lost time" {
  text = as_text(report_on(shop()))
  expect text.starts_with("shop: PASSED at 1970-01-01T05:00:00Z, in 2s\n")
  expect text.ends_with("\nclean: 1 of 1 group passed, in 2s\n")
}

test "any headline can do without its time, and a name that looks like a time is kept" {
  var report = report_on_groups([
    Group { ..group_with_copy_at(5), name: "shop, in 1s" },
    group_with_copy_at(none),
  ])

  report.drop_times()
  expect as_text(report) == """
    shop, in 1s: PASSED at 1970-01-01T05:00:00Z
      orders: verified at change 5
        used full-5 (no substitute)

    shop: FAILED, with no common moment left
      gave up 1970-01-01T05:00:00Z: orders has no unbroken chain to it
      orders: not recovered

    failed: 1 of 2 groups passed

    """
}

test "a failed group claims no moment, even for a database that was verified alone" {
  text = as_text(report_on(shop(), "full-0"))
  expect text.starts_with("shop: FAILED, with no common moment left, in 2s\n")
  expect text.contains("  billing: not recovered\n")
  expect as_text(report_on([Database("new", [], [])])).contains("with no checkpoint to aim for")
}

test "the JSON report has the same facts as the text" {
  written = json.parse(as_json(report_on(shop(), "log-3-5")))
  group = written.at("groups").item(0)
  expect written.at("verdict").text() == "degraded" and written.at("took_ms").int() == 4000
  expect group.at("recovered").text() == "1970-01-01T03:00:00Z"
  expect group.at("setbacks").item(0).at("obstacle").text() == "no_chain"
  expect not group.at("databases").item(0).at("damaged").item(0).at("has_substitute").bool()
}

test "a name can't forge a line" {
  expect not as_text(report_on([hourly("a\nshop: PASSED", [])])).contains("\nshop: PASSED")
}

test "a path's count of pieces has no commas" {
  expect coverage_line(Coverage { path: "local", pieces: 5001 }) == "without local: 5001 pieces"
}
