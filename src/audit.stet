// What an audit found out about each piece of one database.
import ./catalog { Change, Database, Group, Piece }
import ./chains { Chain }
import ./damage { Damage }
import ./member { Member }

pub type Status = untried | sound | damaged(Damage)

pub data Audit {
  database: Database,
  statuses: List<Status>,  // one for each piece
  rebuilt: Set<Change>,    // where the database was rebuilt, and had its checkpoint's checksum
} where statuses.size == database.pieces.size

// The catalog as it would be without the damaged pieces. `audits` has a list for each group.
pub fn without_damage(groups: [Group], audits: [List<Audit>]) -> List<Group> {
  require audits.size == groups.size
  claim result.size == groups.size and every index, group in result {
    group.name == groups[index].name
      and group.databases.size == audits[index].size
      and every i, database in group.databases { lacks_just_damage(database, audits[index][i]) }
  }

  List.filled_by(groups.size, index => Group {
    name: groups[index].name,
    databases: audits[index].map(each => each.undamaged()),
  })
}

spec fn lacks_just_damage(database: Database, found: Audit) -> Bool {
  database.name == found.database.name
    and is_permutation(database.checkpoints, found.database.checkpoints)
    and every piece: Piece {
      database.pieces.has(piece) == found.keeps(piece, found.statuses.size)
    }
}

// The piece isn't damaged, and is among the first `count`.
spec fn Audit.keeps(self, piece: Piece, count: Int) -> Bool {
  any index, status in @statuses {
    index < count and status is not :damaged(_) and @database.pieces[index] == piece
  }
}

fn Audit.undamaged(self) -> Database {
  claim lacks_just_damage(result, self)

  var kept = List<Piece>()
  for index, piece in @database.pieces {
    invariant every each: Piece { kept.has(each) == @keeps(each, index) }

    if @statuses[index] is not :damaged(_) { kept.push(piece) }
  }

  Database(@database.name, @database.checkpoints, kept) catch _ {
    panic("fewer pieces can't contradict the checkpoints")
  }
}

pub data BadPiece { piece: Piece, damage: Damage }

// Where a database stands once the drill is over too. The pieces are in byte order of their files.
pub data Standing { damaged: List<BadPiece>, untried: List<Piece>, restorable: Set<Change> }

// The database was rebuilt at this change, and a chain of undamaged pieces still leads to it.
pub spec fn Audit.vouches_for(self, change: Change, searched: Member) -> Bool {
  @rebuilt.has(change) and any chain: Chain {
    chains.is_chain(searched.database.pieces, chain.steps, change) and every step in chain.steps {
      member.may_use(step.piece, searched.database, searched.findings, searched.space)
    }
  }
}

// The audit or the drill found this file damaged.
pub spec fn Audit.blames(self, file: Str, searched: Member) -> Bool {
  @condemns(file, @statuses.size) or drill_blames(file, searched)
}

// The file is damaged, and among the first `count` pieces.
spec fn Audit.condemns(self, file: Str, count: Int) -> Bool {
  any index, status in @statuses {
    index < count and status is :damaged(_) and @database.pieces[index].file == file
  }
}

spec fn drill_blames(file: Str, searched: Member) -> Bool {
  any bad in searched.findings { member.is_file_of(bad.piece, file, searched) }
}

spec fn lists(damaged: [BadPiece], file: Str) -> Bool {
  any bad in damaged { bad.piece.file == file }
}

pub fn Audit.standing(self, searched: Member) -> Standing {
  claim every change in searched.database.changes {
    result.restorable.has(change) == @vouches_for(change, searched)
  }

  claim every file: Text { lists(result.damaged, file) == @blames(file, searched) }

  late = late_damage(searched)
  gone_bad = Set.of(late.map(bad => bad.piece.file))
  var untried = List<Piece>()
  for index, piece in @database.pieces {
    if @statuses[index] is :untried and not gone_bad.has(piece.file) { untried.push(piece) }
  }

  routes = chains.find_routes(searched.database, searched.sound_pieces())
  Standing {
    damaged: (@damage() + late).sorted_by(bad => bad.piece.file[..]),
    untried: untried.sorted_by(piece => piece.file[..]),
    restorable: @rebuilt.filter(change => routes.has(change)),
  }
}

fn Audit.damage(self) -> List<BadPiece> {
  claim every file: Text { lists(result, file) == @condemns(file, @statuses.size) }

  var damaged = List<BadPiece>()
  for index, piece in @database.pieces {
    if @statuses[index] is :damaged(damage) { damaged.push(BadPiece { piece, damage }) }
  }

  damaged
}

// The drill only finds damage of its own if a piece went bad after it was audited.
fn late_damage(searched: Member) -> List<BadPiece> {
  claim every file: Text { lists(result, file) == drill_blames(file, searched) }

  pieces = searched.database.pieces
  searched.findings.map(bad => BadPiece { piece: pieces[bad.piece], damage: bad.damage })
}

// Says whether mending this piece alone would let the database reach another checkpoint. If it
// leads to no new one itself, it gives the other pieces nowhere new to start.
pub fn Standing.would_gain_by(self, piece: Piece, searched: Member) -> Bool {
  span = searched.database.span_of(piece)
  changes = searched.database.changes[span.start..span.end]
  piece.room() <= searched.space and match piece.kind {
    :full => not @restorable.has(piece.through)
    :partial => @restorable.has(changes[0]) and not @restorable.has(piece.through)
    :log => changes.find_where(change => @restorable.has(change)) is some(start)
      and changes[start..].any(change => not @restorable.has(change))
  }
}
