// Sets pieces aside, to rehearse their loss. There may be a path for every piece, so each file's
// own folders are looked up, and no file is compared with every path.
import ./catalog { Group }

fn trimmed(path: Str) -> Text { path.trim_suffix("/") }

// The file itself, and each folder that it lies under.
fn paths_covering(file: Str) -> List<Text> {
  var paths: List<Text> = [file]
  for at, byte in file.bytes {
    if byte == '/' { paths.push(file[..at]) }
  }

  paths
}

// The catalog as it would be without the pieces that the paths cover.
pub fn set_aside(groups: [Group], paths: [Text]) -> List<Group> {
  given = Set.of(paths.map(trimmed))
  groups.map(group => Group {
    name: group.name,
    databases: group.databases.map(database => {
      database.with_only(piece => not paths_covering(piece.file).any(path => given.has(path)))
    }),
  })
}

// A path, and how many of the catalog's pieces it covers.
pub data Coverage { path: Text, pieces: Int }

pub fn Coverage.line(self) -> Text {
  "without {@path}: {@pieces} {if @pieces == 1 { "piece" } else { "pieces" }}"
}

fn count_covered(groups: [Group], paths: [Text]) -> List<Coverage> {
  var counts = Map.of(paths, path => (trimmed(path), 0))
  for group in groups {
    for database in group.databases {
      for piece in database.pieces {
        for path in paths_covering(piece.file) {
          if edit counts.get(path) is some(count) { count += 1 }
        }
      }
    }
  }

  paths.map(trimmed).map(path => Coverage { path, pieces: counts[path] })
}

// The paths that cover no piece, as they were given.
pub data Typos { paths: List<Text> }

pub fn Typos.message(self) -> Text {
  @paths.map(path => "--without \"{path}\" covers no piece").join("; ")
}

pub fn check_paths(groups: [Group], paths: [Text]) -> List<Coverage> {
  counted = count_covered(groups, paths)
  var typos = List<Text>()
  for index, path in paths {
    if counted[index].pieces == 0 { typos.push(path) }
  }

  if not typos.is_empty() { fail Typos { paths: typos } }
  counted
}
