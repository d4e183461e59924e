// Turns a piece's bytes into edits of a database, a chunk at a time. README.md has the format.
import ./catalog { Change, Kind, Piece }
import ./chains { Step }
import ./damage { Damage }

pub type Edit = write(at: Size, bytes: [u8]) | resize(Size)

// The longest line is "write" and two numbers of 17 digits.
const max_line_bytes = 64

type Expecting = line | payload(at: Size, left: Size) | payload_end | copy_of_database(at: Size)

pub type Decoder {
  piece: Piece,
  step: Step,
  change: Change?,  // the last change that a log has begun
  expecting: Expecting,
  line: List<u8> = [],
}

pub fn Decoder.new(piece: Piece, step: Step) -> Decoder {
  Decoder {
    piece,
    step,
    change: none,
    expecting: if piece.kind is :full { :copy_of_database(0) } else { :line },
  }
}

// Passes on the edits that belong to the step. The rest of a log is read too, and checked for gaps.
pub fn Decoder.add<E>(edit self, chunk: [u8], apply: fn(Edit) fails E | Damage) {
  var rest = chunk
  while not rest.is_empty() {
    match @expecting {
      :copy_of_database(at) => {
        apply(:write(at, rest))
        @expecting = :copy_of_database(at + rest.size)
        return
      }
      :line => {
        (text, after_line) = rest.cut('\n')
        if @line.size + text.size > max_line_bytes { fail Damage.malformed }
        @line.extend(text)
        rest = after_line else return
        if @end_line() is some(size) and @is_in_step() { apply(:resize(size)) }
      }
      :payload(at, left) => {
        count = min(left, rest.size)
        if count > 0 and @is_in_step() { apply(:write(at, rest[..count])) }
        @expecting = if count == left { :payload_end } else { :payload(at + count, left - count) }
        rest = rest[count..]
      }
      :payload_end => {
        rest = rest.strip_prefix("\n") else fail Damage.malformed
        @expecting = :line
      }
    }
  }
}

// Fails if the piece stops in the middle of an edit, or before its last change.
pub fn Decoder.finish(self) {
  if @expecting is :payload(_, _) | :payload_end or not @line.is_empty() { fail Damage.malformed }
  if @piece.kind is :log and @change != @piece.through { fail Damage.gap(@last_change()) }
}

// Acts on a whole line. Returns the new size if it's a resize.
fn Decoder.end_line(edit self) -> Size? {
  line = replace(edit @line, [])
  words = line.split(' ').list()
  if words is ["change", digits] {
    @begin_change(parse_number(digits))
    return none
  }

  if @piece.kind is :log and @change is none { fail Damage.malformed }
  match words {
    ["resize", size] => parse_size(size)
    ["write", offset, length] => {
      at = parse_size(offset)
      left = parse_size(length)
      if Size.of(at + left) is none { fail Damage.malformed }
      @expecting = :payload(at, left)
      none
    }
    else => fail Damage.malformed
  }
}

fn Decoder.begin_change(edit self, number: Change) {
  if @piece.kind is not :log { fail Damage.malformed }
  last = @last_change()
  if number - 1 != last or number > @piece.through { fail Damage.gap(last) }
  @change = number
}

fn Decoder.last_change(self) -> Change {
  @change else @piece.after else panic("a log says which change it comes after")
}

fn Decoder.is_in_step(self) -> Bool {
  change = @change else return true  // Only a log has changes to leave out.
  @step.from is some(from) and from < change <= @step.to
}

fn parse_number(digits: [u8]) -> Change {
  Change.of(digits.parse_digits(10) else fail Damage.malformed) else fail Damage.malformed
}

fn parse_size(digits: [u8]) -> Size { Size.of(parse_number(digits)) else fail Damage.malformed }
