// The offcuts that are worth keeping, and the sheets that they came from.
import ../rules/outline { square_centimeter }
import ../rules/sheet { Part, Piece, Place, Sheet }
import ./bench { Bench, Lying }

pub const capacity = 8
const least_area = 30 * square_centimeter

// `piece` is as it lay when it left the bench, at the workshop's time `since`.
pub data Offcut { piece: Lying, since: F64 }

pub fn Offcut.part(self) -> Part { @piece.part() }

pub fn Offcut.area(self) -> Int { @piece.shard.outline.area() }

pub fn is_worth_keeping(piece: Lying) -> Bool { piece.shard.outline.area() >= least_area }

// Which offcut has to make room. They're in the order that they were shelved.
pub fn first_to_go(offcuts: [Offcut]) -> Int {
  require not offcuts.is_empty()

  // It's the smallest, or the longest shelved of equals.
  claim 0 <= result < offcuts.size
  claim every i, offcut in offcuts { (offcuts[result].area(), result) <= (offcut.area(), i) }

  var smallest = 0
  for i, offcut in offcuts {
    if offcut.area() < offcuts[smallest].area() { smallest = i }
  }

  smallest
}

// The sheets other than the one on the bench, by their numbers.
pub type Sheets = Map<u32, Sheet>

// Changes where a sheet counts one of its pieces, which neither was nor will be on the bench.
pub fn reassign(edit bench: Bench, edit sheets: Sheets, part: Part, place: Place) {
  if part.sheet == bench.sheet.seed {
    bench.reassign(part.number, place)
  } else {
    edit sheet = sheets.get(part.sheet) else panic("a sheet is kept while any of it is")
    sheet.move(part.number, place)
  }
}

// A sheet is remembered for as long as any of it is on the shelf or in a window.
pub fn put_away(edit sheets: Sheets, take sheet: Sheet) {
  sheets[sheet.seed] = sheet
  sheets.retain((_, kept) => kept.pieces.any(piece => piece.place != :scrap))
}
