// The offcuts that are worth keeping, and the sheets that they came from.
import ../rules/outline { square_centimeter }
import ../rules/sheet { Kept, Part, Sheet }
import ./bench { Bench, Lying }

pub const capacity = 8
const least_area = 30 * square_centimeter

// `piece` is as it lay when it left the bench, at the workshop's time `since`.
pub data Offcut { piece: Lying, since: F64 }

pub fn Offcut.part(self) -> Part { @piece.part() }

pub fn Offcut.area(self) -> Int { @piece.shard.outline.area() }

pub fn is_worth_keeping(piece: Lying) -> Bool { piece.shard.outline.area() >= least_area }

// Which offcut has to make room. They're in the order that they were shelved.
pub fn first_to_go(offcuts: [Offcut]) -> Int {
  require not offcuts.is_empty()

  // It's the smallest, or the longest shelved of equals.
  claim 0 <= result < offcuts.size
  claim every i, offcut in offcuts { (offcuts[result].area(), result) <= (offcut.area(), i) }

  var smallest = 0
  for i, offcut in offcuts {
    if offcut.area() < offcuts[smallest].area() { smallest = i }
  }

  smallest
}

// The sheets other than the one on the bench, by their numbers.
pub type Sheets = Map<u32, Sheet>

// None of them has glass on the bench, or a number beyond the `last`.
pub spec fn are_put_away(sheets: Sheets, last: Int) -> Bool {
  every number, sheet in sheets {
    sheet.seed == number
      and number <= last
      and every piece in sheet.pieces { piece.place != :bench }
  }
}

// What its own sheet says of a part, if that has it on the shelf or in a window.
pub spec fn kept_in(sheets: Sheets, part: Part) -> Kept? {
  if sheets.get(part.sheet) is some(sheet) { sheet.kept(part.number) } else { none }
}

pub spec fn kept(on_bench: Sheet, sheets: Sheets, part: Part) -> Kept? {
  if part.sheet == on_bench.seed { on_bench.kept(part.number) } else { kept_in(sheets, part) }
}

// Has a sheet count as scrap a piece that was on the shelf or in a window.
pub fn write_off(edit bench: Bench, edit sheets: Sheets, part: Part) {
  proved require kept(bench.sheet, sheets, part) is not none
  claim every other: Part {
    kept(bench.sheet, sheets, other)
      == if other == part { none } else { old kept(bench.sheet, sheets, other) }
  }

  if part.sheet == bench.sheet.seed {
    bench.reassign(part.number, :scrap)
  } else {
    edit sheet = sheets.get(part.sheet) else panic("a sheet is kept while any of it is")
    sheet.move(part.number, :scrap)
  }
}

// A sheet is remembered for as long as any of it is on the shelf or in a window.
pub fn put_away(edit sheets: Sheets, take sheet: Sheet) {
  claim every part: Part { kept_in(sheets, part) == old kept(sheet, sheets, part) }
  claim every number, stored in sheets {
    (old sheets).get(number) == stored
      or (number == (old sheet).seed
        and stored == old sheet
        and any piece in stored.pieces { piece.place != :scrap })
  }

  sheets[sheet.seed] = sheet
  sheets.retain((_, stored) => stored.pieces.any(piece => piece.place != :scrap))
}
