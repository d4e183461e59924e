// Sets pieces aside, to rehearse their loss. There may be a path for every piece, so each file's
// own folders are looked up, and no file is compared with every path.
import ./catalog { Database, Group, Piece }

// The file is the path, or lies under it.
spec fn covers(path: Str, file: Str) -> Bool {
  file == path or file.starts_with(path) and file.get(path.size) == '/'
}

fn trimmed(path: Str) -> Text {
  claim if path.ends_with("/") { path == result + "/" } else { path == result }

  path.trim_suffix("/")
}

// The file itself, and each folder that it lies under.
fn paths_covering(file: Str) -> List<Text> {
  claim every path: Text { result.has(path) == covers(path, file) }

  var paths: List<Text> = [file]
  for at, byte in file.bytes {
    if byte == '/' { paths.push(file[..at]) }
  }

  paths
}

// `marked` is the whole catalog, with just the pieces that the paths cover set aside.
spec fn is_marked(marked: [Group], whole: [Group], paths: [Text]) -> Bool {
  marked.size == whole.size and every index, group in marked {
    group.name == whole[index].name
      and group.databases.size == whole[index].databases.size
      and every i, database in group.databases {
        marks_just_covered(database, whole[index].databases[i], paths)
      }
  }
}

spec fn marks_just_covered(marked: Database, whole: Database, paths: [Text]) -> Bool {
  marked.name == whole.name
    and marked.checkpoints == whole.checkpoints
    and marked.pieces.size == whole.pieces.size
    and every index, piece in whole.pieces {
      is_set_aside = any path in paths { covers(trimmed(path), piece.file) }
      marked.pieces[index] == Piece { ..piece, is_set_aside }
    }
}

pub fn set_aside(groups: [Group], paths: [Text]) -> List<Group> {
  claim is_marked(result, groups, paths)

  given = Set.of(paths.map(trimmed))
  groups.map(group => Group {
    name: group.name,
    databases: group.databases.map(database => {
      database.with_set_aside(file => paths_covering(file).any(path => given.has(path)))
    }),
  })
}

// A path, and how many of the catalog's pieces it covers.
pub data Coverage { path: Text, pieces: Int }

fn count_covered(groups: [Group], paths: [Text]) -> List<Coverage> {
  var counts = Map.of(paths, path => (trimmed(path), 0))
  for group in groups {
    for database in group.databases {
      for piece in database.pieces {
        for path in paths_covering(piece.file) {
          if edit counts.get(path) is some(count) { count += 1 }
        }
      }
    }
  }

  paths.map(trimmed).map(path => Coverage { path, pieces: counts[path] })
}

// The paths that cover no piece, as they were given.
pub data Typos { paths: List<Text> }

pub fn Typos.message(self) -> Text {
  @paths.map(path => "--without \"{path}\" covers no piece").join("; ")
}

pub fn check_paths(groups: [Group], paths: [Text]) -> List<Coverage> {
  counted = count_covered(groups, paths)
  var typos = List<Text>()
  for index, path in paths {
    if counted[index].pieces == 0 { typos.push(path) }
  }

  if not typos.is_empty() { fail Typos { paths: typos } }
  counted
}
