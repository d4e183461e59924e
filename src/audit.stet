// What an audit found out about each piece of one database.
import ./catalog { Change, Database }
import ./damage { Damage }

pub type Status = untried | sound | damaged(Damage)

pub data Audit {
  database: Database,
  space: Size,
  statuses: List<Status>,  // one for each piece
  rebuilt: Set<Change>,    // where the database was rebuilt, and had its checkpoint's checksum
} where statuses.size == database.pieces.size
