const template = """
  \{"groups": [\{"name": "shop", "databases": [\{
    "name": "orders",
    "checkpoints": [
      \{"at": "2027-01-01T03:00:00+01:00", "change": 20, "sha256": "SUM_B"},
      \{"at": "2027-01-01T01:00:00Z", "change": 10, "sha256": "SUM_A"}
    ],
    "pieces": [
      \{"kind": "log", "file": "o/log", "after": 5, "through": 20, "peak_bytes": 9,
        "bytes": 70, "sha256": "SUM_B"},
      \{"kind": "full", "file": "o/full", "through": 10, "bytes": 4, "sha256": "SUM_A"}
    ]
  }]}]}
  """

fn with_checksums(text: Str) -> Text {
  text.replace("SUM_A", "a".repeat(64)).replace("SUM_B", "b".repeat(64))
}

// Returns what's wrong with the sample after one edit.
fn refusal(before: Str, after: Str) -> Text {
  _ = parse(with_checksums(template.replace(before, after))) catch e { return e.message }
  "accepted"
}

test "a catalog may list checkpoints and pieces in any order, and in any time zone" {
  groups = parse(with_checksums(template))
  database = groups[0].databases[0]
  expect database.changes == [10, 20]
  expect database.pieces.map(piece => piece.room()) == [4, 9]
  expect database.checkpoint_at(Timestamp.parse("2027-01-01T02:00:00Z"))?.change == 20
  expect database.checkpoint_at(Timestamp.parse("2027-01-01T01:00:00.000000001Z")) is none
  expect database.checksum_at(10) == "a".repeat(64)
  expect database.checksum_at(15) is none
}

test "a catalog that contradicts itself is refused" {
  expect refusal("03:00:00+01", "02:00:00+01")
    == "orders: there are two checkpoints at 2027-01-01T01:00:00Z"
  expect refusal(`"change": 20`, `"change": 9`)
    == "orders: the change number goes back at 2027-01-01T02:00:00Z"
  expect refusal(`"change": 20`, `"change": 10`) == "orders: change 10 has two checksums"
  expect refusal(`"through": 20`, `"through": 19`)
    == "orders: o/log ends at change 19, which has no checkpoint"
  expect refusal(`"kind": "log"`, `"kind": "partial"`)
    == "orders: o/log is built on change 5, which has no checkpoint"
  expect refusal("o/log", "o/full") == "the file o/full is listed twice"
}

test "a piece has to be well formed" {
  expect refusal(`"after": 5,`, "").contains("must have `after` unless")
  expect refusal(`"peak_bytes": 9,`, "").contains("must have `peak_bytes` unless")
  expect refusal(`"after": 5`, `"after": 20`).contains("must have `after` below `through`")
  expect refusal(`"after": 5`, `"after": -1`).contains("can't be negative")
  expect refusal("SUM_A", "abc").contains("must be 64 hex digits")
  expect refusal(`"bytes": 4`, `"bytes": 4, "size": 4`).contains("isn't allowed here")
  expect refusal("o/log", each("../log", "/log", "o//log", "./log", "")).contains("a plain path")
}

test "an empty catalog or group can't pass for a good one" {
  expect parse(`{"groups": []}`) fails Invalid { .. }
  expect parse(`{"groups": [{"name": "shop", "databases": []}]}`) fails Invalid { .. }
}

test "a name is used once" {
  group = `{"name": "a", "databases": [{"name": "x", "checkpoints": [], "pieces": []}]}`
  expect parse("\{\"groups\": [{group}, {group}]}") fails Invalid {
    message: "the group a is listed twice",
  }

  expect parse("\{\"groups\": [{group}, {group.replace(`"a"`, `"b"`)}]}") fails Invalid {
    message: "the database x is listed twice",
  }
}
