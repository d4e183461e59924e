// What an audit found out about each piece of one database.
import ./catalog { Change, Database, Group, Piece }
import ./chains
import ./damage { Damage }
import ./member { Member }
import ./substitutes
import ./unread { BadFile }

pub type Status = untried | sound | damaged(Damage)

pub data Audit {
  database: Database,
  space: Size,
  statuses: List<Status>,  // one for each piece
  rebuilt: Set<Change>,    // where the database was rebuilt, and had its checkpoint's checksum
} where statuses.size == database.pieces.size

// The catalog as it would be without the damaged pieces. `audits` has a list for each group.
pub fn without_damage(groups: [Group], audits: [List<Audit>]) -> List<Group> {
  List.filled_by(groups.size, index => Group {
    name: groups[index].name,
    databases: audits[index].map(each => each.undamaged()),
  })
}

fn Audit.undamaged(self) -> Database {
  var kept = List<Piece>()
  for index, piece in @database.pieces {
    if @statuses[index] is not :damaged(_) { kept.push(piece) }
  }

  Database(@database.name, @database.checkpoints, kept) catch _ {
    panic("fewer pieces can't contradict the checkpoints")
  }
}

pub data BadPiece { piece: Piece, damage: Damage }

// Where a database stands once the drill is over too. The pieces are in byte order of their files.
pub data Standing { damaged: List<BadPiece>, untried: List<Piece>, restorable: Set<Change> }

// The drill only finds damage of its own if a piece went bad after it was audited.
pub fn Audit.standing(self, searched: Member, bad_files: [BadFile]) -> Standing {
  pieces = searched.database.pieces
  var damaged = bad_files.map(bad => BadPiece { piece: pieces[bad.piece], damage: bad.damage })
    + searched.findings.map(bad => BadPiece { piece: pieces[bad.step.piece], damage: bad.damage })
  gone_bad = Set.of(damaged.map(bad => bad.piece.file))

  var untried = List<Piece>()
  for index, piece in @database.pieces {
    match @statuses[index] {
      :untried => if not gone_bad.has(piece.file) { untried.push(piece) }
      :sound => {}
      :damaged(damage) => damaged.push(BadPiece { piece, damage })
    }
  }

  routes = chains.find_routes(searched.database, substitutes.sound_pieces(searched, bad_files))
  Standing {
    damaged: damaged.sorted_by(bad => bad.piece.file[..]),
    untried: untried.sorted_by(piece => piece.file[..]),
    restorable: @rebuilt.filter(change => routes.has(change)),
  }
}

// Says whether mending this piece alone would let the database reach another checkpoint. If it
// leads to no new one itself, it gives the other pieces nowhere new to start.
pub fn Standing.would_gain_by(self, piece: Piece, searched: Member) -> Bool {
  span = searched.database.span_of(piece)
  changes = searched.database.changes[span.start..span.end]
  piece.room() <= searched.space and match piece.kind {
    :full => not @restorable.has(piece.through)
    :partial => @restorable.has(changes[0]) and not @restorable.has(piece.through)
    :log => changes.find_where(change => @restorable.has(change)) is some(start)
      and changes[start..].any(change => not @restorable.has(change))
  }
}
