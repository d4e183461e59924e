// The ways in which a piece can turn out to be bad.
import system { FsError }
import ./catalog { Change }

pub type Damage =
  | unreadable(FsError)
  | wrong_size(found: Size)
  | wrong_checksum
  | malformed
  | gap(after: Change)
  | outgrows_peak
  | wrong_result(at: Change)

// A piece that was found damaged, by its position among its database's pieces.
pub data Finding { piece: Size, damage: Damage }

// A disk error may be a passing one, so a piece gets a second chance after one.
pub fn Damage.may_pass(self) -> Bool { self is :unreadable(:other) }

pub fn Damage.reason(self) -> Text {
  match self {
    :unreadable(why) => "it can't be read: {why}"
    :wrong_size(found) => "its size is {found}, which isn't the catalog's"
    :wrong_checksum => "its checksum isn't the catalog's"
    :malformed => "its contents are malformed"
    :gap(after) => "its change numbers break off after {after}"
    :outgrows_peak => "it makes the database larger than its peak_bytes"
    :wrong_result(at) => "it gives the wrong database at change {at}"
  }
}
