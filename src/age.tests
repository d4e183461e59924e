fn is_allowed(max_age: MaxAge, moment: Str, as_of: Str) -> Bool {
  AgeLimit { max_age, as_of: Timestamp.parse(as_of) }.allows(Timestamp.parse(moment))
}

test "a moment may be exactly as old as the limit, and not a nanosecond older" {
  expect is_allowed(1h, "2020-01-01T01:00:00Z", "2020-01-01T02:00:00Z")
  expect not is_allowed(1h, "2020-01-01T01:00:00Z", "2020-01-01T02:00:00.000000001Z")
  expect is_allowed(0s, "1969-12-31T23:59:59.000000002Z", "1969-12-31T23:59:59.000000002Z")
  expect not is_allowed(0s, "1969-12-31T23:59:59.000000001Z", "1969-12-31T23:59:59.000000002Z")
}

test "the first and last years can be compared, and a later moment is never too old" {
  (first, last) = ("0000-01-01T00:00:00Z", "9999-12-31T23:59:59Z")
  year = 24h * 365
  expect not is_allowed(year * 10_000, first, last)
  expect is_allowed(year * 10_010, first, last)
  expect is_allowed(0s, last, first)
}
