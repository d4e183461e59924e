// Opens and reads the files of pieces, and says what's wrong with them.
import codec
import io
import sha256
import system
import ./catalog { Database, Piece }
import ./chains { Step }
import ./damage { Damage, Finding }
import ./edits { Decoder, Edit }
import ./scratch { Halted }

pub spec fn were_all_read(database: Database, steps: [Step]) -> Bool {
  every step in steps {
    step.piece < database.pieces.size and read_piece(piece: database.pieces[step.piece]) returned _
  }
}

// `finding` is the damage that a piece has wherever it's used. Outgrowing its peak only counts in
// the changes that a chain applies, so that's noted apart.
pub data Inspection { finding: Finding?, outgrows_peak: Bool }

// Reads all of a piece, and applies none of it.
pub fn inspect(backups: io.Folder, database: Database, index: Size) -> Inspection {
  piece = database.pieces[index]
  whole = Step { piece: index, from: piece.after, to: piece.through }
  var outgrows_peak = false
  finding = find_damage(backups, database, whole, next_edit => {
    if not next_edit.fits_in(piece.room()) { outgrows_peak = true }
    true
  })

  Inspection { finding, outgrows_peak }
}

// Returns the damage that applying this step would meet.
pub fn dry_run(backups: io.Folder, database: Database, step: Step) -> Finding? {
  peak = database.pieces[step.piece].room()
  find_damage(backups, database, step, next_edit => next_edit.fits_in(peak))
}

fn find_damage(
  backups: io.Folder,
  database: Database,
  step: Step,
  allows: fn(Edit) -> Bool,
) -> Finding? {
  with_second_chances(() => read_step(backups, database, step, allows)) catch Finding(bad) {
    return bad
  }

  none
}

// The work starts over for a piece's second chance, since the piece may be half applied.
pub fn with_second_chances<T>(work: fn() -> T fails Finding | Halted) -> T {
  var retried = Set<Size>()
  loop {
    return work() catch Finding(bad) {
      if bad.damage.may_pass() and retried.add(bad.piece) { continue }
      fail bad
    }
  }
}

// `apply` returns false for an edit that there's no room for.
pub fn read_step(
  backups: io.Folder,
  database: Database,
  step: Step,
  apply: fn(Edit) -> Bool fails Halted,
) {
  read_piece(backups, database.pieces[step.piece], step, apply) catch e {
    match e {
      Damage(damage) => fail Finding { piece: step.piece, damage }
      Halted(halted) => fail halted
      io.Error(error) => fail Finding { piece: step.piece, damage: damage_from(error) }
    }
  }
}

fn damage_from(error: io.Error) -> Damage {
  // These say nothing about the piece.
  if error.reason is :too_many | :busy | :canceled { fail Halted { message: "{error}" } }
  :unreadable(error.reason)
}

pub spec fn had_its_size(backups: io.Folder, piece: Piece) -> Bool {
  any io.Folder.open(folder, name) returned opened {
    identical(folder, backups)
      and name == piece.file
      and any io.File.size(file) returned size { file.name == opened.name and size == piece.bytes }
  }
}

// Opens a piece's file as a restore would, but reads none of it.
pub fn check_file(backups: io.Folder, piece: Piece) -> Damage? {
  claim if succeeds and result is none { had_its_size(backups, piece) }

  damage = try damage_on_opening(backups, piece)
  if damage.may_pass() { damage_on_opening(backups, piece) } else { damage }
}

fn damage_on_opening(backups: io.Folder, piece: Piece) -> Damage? {
  _ = open_piece(backups, piece) catch e {
    return match e {
      Damage(damage) => damage
      io.Error(error) => damage_from(error)
    }
  }

  none
}

fn open_piece(backups: io.Folder, piece: Piece) -> io.File {
  file = backups.open(piece.file)
  size = file.size()
  if size != piece.bytes { fail Damage.wrong_size(size) }
  file
}

// Fails if the file is gone or has another size by now. This goes by its name, since a file that's
// open doesn't show that it has been replaced or deleted.
fn recheck(backups: io.Folder, piece: Piece) {
  found = backups.stat(piece.file)
  if found?.kind != :file or found?.size != piece.bytes { _ = open_piece(backups, piece) }
}

// It has the catalog's size and checksum, and if it's a log, there's no gap inside it.
spec fn is_intact(piece: Piece, contents: [u8]) -> Bool {
  contents.size == piece.bytes
    and codec.hex_of(sha256.sha256_of(contents)) == piece.sha256
    and edits.has_no_gap(piece, contents)
}

// The piece is applied as it's read, since a damaged one only spoils a scratch file.
pub fn read_piece(
  backups: io.Folder,
  piece: Piece,
  step: Step,
  apply: fn(Edit) -> Bool fails Halted,
) {
  // If the file doesn't change while it's read, it's only accepted if it's intact. What `apply`
  // reads back from a scratch file has no part in that.
  claim never uses files except [files.read, apply]
  claim every contents: List<u8> {
    if succeeds and io.holds(backups.name_of(piece.file), contents) { is_intact(piece, contents) }
  } except [apply]

  file = open_piece(backups, piece)
  var hash = sha256.Sha256.new(), decoder = Decoder(piece, step), flaw: Damage? = none
  var input = file.reader()
  spec fresh = decoder
  spec var seen: List<u8> = []
  proof edits.reads_nothing(decoder)
  while (input.fill(1) catch e {
    recheck(backups, piece)
    fail e
  }) > 0 {
    invariant input.name == file.name
      and input.end == system.no_limit
      and seen.size == input.position()
    invariant hash.has_input(seen) and (flaw is not none or edits.follows(fresh, seen, decoder))
    invariant scratch.has_held()  // This is for the callers whose `apply` writes to a scratch file.
    invariant every contents: List<u8> {
      if io.holds(file.name, contents) { seen.is_prefix_of(contents) }
    }

    scratch.halt_if_canceled()
    chunk = input.buffered()
    spec (hash_before, decoder_before) = (hash, decoder)
    hash.add(chunk)
    proof hash.add_appends_input(hash_before, seen, chunk)
    if flaw is none {
      decoder.add(chunk, next_edit => {
        if not apply(next_edit) { fail Damage.outgrows_peak }
      }) catch Damage(found) {
        flaw = found
      }
    }

    proof if flaw is none { edits.reads_on(fresh, seen, decoder_before, chunk, decoder) }
    spec seen += chunk
    input.skip(chunk.size)
  }

  proof hash.digest_matches_spec(seen)
  proof if flaw is none {
    edits.looks_back(fresh, seen, decoder, edits.Rest { bytes: [] })
  }

  prove fresh.is_completed_by(edits.Rest { bytes: seen }.bytes) == edits.has_no_gap(piece, seen)

  // A changed file explains a wrong checksum, and that explains any flaw in the contents.
  recheck(backups, piece)
  if codec.hex(hash.digest()) != piece.sha256 { fail Damage.wrong_checksum }
  if flaw is some(found) { fail found }
  decoder.finish()
}
