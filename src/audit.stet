// What an audit found out about each piece of one database.
import ./catalog { Change, Database, Group, Piece }
import ./chains { Chain }
import ./damage { Damage, Finding }
import ./member { Member }

pub type Status = untried | sound | damaged(Damage)

pub data Audit {
  database: Database,
  statuses: List<Status>,  // one for each piece
  rebuilt: Set<Change>,    // where the database was rebuilt, and had its checkpoint's checksum
} where statuses.size == database.pieces.size

// The catalog as it would be without the damaged pieces. `audits` has a list for each group.
pub fn without_damage(groups: [Group], audits: [List<Audit>]) -> List<Group> {
  require audits.size == groups.size
  claim result.size == groups.size and every index, group in result {
    group.name == groups[index].name
      and group.databases.size == audits[index].size
      and every i, database in group.databases { lacks_just_damage(database, audits[index][i]) }
  }

  List.filled_by(groups.size, index => Group {
    name: groups[index].name,
    databases: audits[index].map(each => each.undamaged()),
  })
}

spec fn lacks_just_damage(database: Database, found: Audit) -> Bool {
  database.name == found.database.name
    and is_permutation(database.checkpoints, found.database.checkpoints)
    and every piece: Piece {
      database.pieces.has(piece) == found.keeps(piece, found.statuses.size)
    }
}

// The piece isn't damaged, and is among the first `count`.
spec fn Audit.keeps(self, piece: Piece, count: Int) -> Bool {
  any index, status in @statuses {
    index < count and status is not :damaged(_) and @database.pieces[index] == piece
  }
}

fn Audit.undamaged(self) -> Database {
  claim lacks_just_damage(result, self)

  var kept = List<Piece>()
  for index, piece in @database.pieces {
    invariant every each: Piece { kept.has(each) == @keeps(each, index) }

    if @statuses[index] is not :damaged(_) { kept.push(piece) }
  }

  Database(@database.name, @database.checkpoints, kept) catch _ {
    panic("fewer pieces can't contradict the checkpoints")
  }
}

// The database was rebuilt at this change, and a chain of undamaged pieces still leads to it.
pub spec fn Audit.vouches_for(self, change: Change, searched: Member) -> Bool {
  @rebuilt.has(change) and any chain: Chain {
    chains.is_chain(searched.database.pieces, chain.steps, change) and every step in chain.steps {
      member.may_use(step.piece, searched.database, searched.findings, searched.space)
    }
  }
}

// The changes that can be restored, once the drill is over too.
pub fn Audit.restorable(self, searched: Member) -> Set<Change> {
  claim every change in searched.database.changes {
    result.has(change) == @vouches_for(change, searched)
  }

  routes = chains.find_routes(searched.database, searched.sound_pieces())
  @rebuilt.filter(change => routes.has(change))
}

// The audit or the drill found this file damaged.
pub spec fn Audit.blames(self, file: Str, searched: Member) -> Bool {
  @condemns(file) or any bad in searched.findings { member.is_file_of(bad.piece, file, searched) }
}

spec fn Audit.condemns(self, file: Str) -> Bool {
  any index, status in @statuses {
    status is :damaged(_) and @database.pieces[index].file == file
  }
}

pub fn Audit.findings(self) -> List<Finding> {
  claim every bad in result { @statuses.get(bad.piece) == :damaged(bad.damage) }
  claim every index, status in @statuses {
    status is not :damaged(_) or any bad in result { bad.piece == index }
  }

  var found = List<Finding>()
  for piece, status in @statuses {
    if status is :damaged(damage) { found.push(Finding { piece, damage }) }
  }

  found
}

// The pieces that weren't tried, apart from any that the drill has found damaged since.
pub fn Audit.untried(self, searched: Member) -> List<Piece> {
  gone_bad = Set.of(searched.findings.map(bad => searched.database.pieces[bad.piece].file))
  var untried = List<Piece>()
  for index, piece in @database.pieces {
    if @statuses[index] is :untried and not gone_bad.has(piece.file) { untried.push(piece) }
  }

  untried
}
