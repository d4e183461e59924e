import ./catalog { Piece }
import ./samples { full, hourly }

// A piece whose name follows a `~` is set aside.
fn group_of(files: Str) -> Group {
  pieces = files.words().map(word => {
    Piece { ..full(0), file: word.trim_prefix("~"), is_set_aside: word.starts_with("~") }
  })

  Group { name: "shop", databases: [hourly("orders", pieces)] }
}

fn count_in(files: Str, path: Str) -> Int { count_covered([group_of(files)], [path])[0].pieces }

test "a path covers its own file, and whatever lies under it" {
  path = each("local", "local/", "local/örders", "local/örders/full-1", "local/örders/full-1/")
  expect count_in("local/örders/full-1", path) == 1
  expect set_aside([group_of("local/örders/full-1")], [path]) == [group_of("~local/örders/full-1")]
}

test "a path only covers whole names, from the start and as they're spelled" {
  path = each("", "/", "loc", "Local", "./local", "local//", "orders", "local/orders/full-1/a")
  expect count_in("local/orders/full-1", path) == 0
  expect set_aside([group_of("local/orders/full-1")], [path]) == [group_of("local/orders/full-1")]
}

test "the pieces keep their order, in every group" {
  groups = [group_of("z a/1 a-2/1 b/1 b/10"), group_of("a/2 c/a/2")]
  expect set_aside(groups, ["b/1", "a"])
    == [group_of("z ~a/1 a-2/1 ~b/1 b/10"), group_of("~a/2 c/a/2")]
}

test "each path counts all that it covers, even if another covers it too" {
  groups = [group_of("a/x/1 a/x/2 a/y b"), group_of("a/z")]
  counted = count_covered(groups, ["a/x", "c", "a", "a/x"])
  expect counted.map(each => "{each.path} {each.pieces}") == ["a/x 2", "c 0", "a 4", "a/x 2"]
}
