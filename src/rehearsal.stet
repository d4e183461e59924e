// Sets pieces aside, to rehearse their loss. There may be a path for every piece, so each file's
// own folders are looked up, and no file is compared with every path.
import ./catalog { Database, Group, Piece }

// The file is the path, or lies under it.
spec fn covers(path: Str, file: Str) -> Bool {
  file == path or file.starts_with(path) and file.get(path.size) == '/'
}

fn trimmed(path: Str) -> Text {
  claim if path.ends_with("/") { path == result + "/" } else { path == result }

  path.trim_suffix("/")
}

// The file itself, and each folder that it lies under.
fn paths_covering(file: Str) -> List<Text> {
  claim every path: Text { result.has(path) == covers(path, file) }

  var paths: List<Text> = [file]
  for at, byte in file.bytes {
    if byte == '/' { paths.push(file[..at]) }
  }

  paths
}

// `left` is the whole catalog, less just the pieces that the paths cover.
pub spec fn is_without(left: [Group], whole: [Group], paths: [Text]) -> Bool {
  left.size == whole.size and every index, group in left {
    group.name == whole[index].name
      and group.databases.size == whole[index].databases.size
      and every i, database in group.databases {
        lacks_just_covered(database, whole[index].databases[i], paths)
      }
  }
}

spec fn lacks_just_covered(left: Database, whole: Database, paths: [Text]) -> Bool {
  left.name == whole.name and left.checkpoints == whole.checkpoints and every piece: Piece {
    left.pieces.has(piece)
      == (whole.pieces.has(piece) and every path in paths { not covers(trimmed(path), piece.file) })
  }
}

pub fn set_aside(groups: [Group], paths: [Text]) -> List<Group> {
  claim is_without(result, groups, paths)

  given = Set.of(paths.map(trimmed))
  groups.map(group => Group {
    name: group.name,
    databases: group.databases.map(database => {
      database.with_only(piece => not paths_covering(piece.file).any(path => given.has(path)))
    }),
  })
}

// A path, and how many of the catalog's pieces it covers.
pub data Coverage { path: Text, pieces: Int }

pub fn Coverage.line(self) -> Text {
  "without {@path}: {@pieces} {if @pieces == 1 { "piece" } else { "pieces" }}"
}

fn count_covered(groups: [Group], paths: [Text]) -> List<Coverage> {
  var counts = Map.of(paths, path => (trimmed(path), 0))
  for group in groups {
    for database in group.databases {
      for piece in database.pieces {
        for path in paths_covering(piece.file) {
          if edit counts.get(path) is some(count) { count += 1 }
        }
      }
    }
  }

  paths.map(trimmed).map(path => Coverage { path, pieces: counts[path] })
}

// The paths that cover no piece, as they were given.
pub data Typos { paths: List<Text> }

pub fn Typos.message(self) -> Text {
  @paths.map(path => "--without \"{path}\" covers no piece").join("; ")
}

pub fn check_paths(groups: [Group], paths: [Text]) -> List<Coverage> {
  counted = count_covered(groups, paths)
  var typos = List<Text>()
  for index, path in paths {
    if counted[index].pieces == 0 { typos.push(path) }
  }

  if not typos.is_empty() { fail Typos { paths: typos } }
  counted
}
