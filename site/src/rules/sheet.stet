// One sheet of glass, and where every part of it has gone. Other modules can only change a Sheet
// through these methods, so its rule holds whatever they do.
import shading { vec2 }
import ./crack { Crack }
import ./edge { Point }
import ./glass { Glass }
import ./outline { Outline, square_centimeter }

// These are in millimeters. The middle of a sheet is at (0, 0).
pub const width = 210
pub const height = 150
pub const full_area = 2 * width * edge.millimeter * height * edge.millimeter
pub const square_centimeters = width * height / 100

pub type Place = bench | shelf | scrap | window

// A piece's outline stays where it was in the sheet, wherever the piece itself is taken.
pub data Piece { outline: Outline, place: Place }

// Names one piece of one sheet, by the sheet's seed and the piece's number in it.
pub data Part { sheet: u32, number: Int }

// The `seed` is the sheet's number. It decides the streaks in the glass, and its grain.
pub type Sheet {
  pub readonly glass: Glass,
  pub readonly seed: u32,
  pub readonly pieces: List<Piece>,
}
  // Pieces and scraps always add up to the sheet's area.
  claim @pieces.sum(piece => piece.outline.area()) == full_area

  // Each point of the sheet is in exactly one piece, and no piece reaches beyond the sheet.
  claim every point: Point {
    @pieces.count(piece => piece.outline.contains(point)) == Int(whole.contains(point))
  }

// This is worked out when the page is built.
const whole = rectangle()

fn rectangle() -> Outline {
  corner = vec2(F32(width), F32(height)) / 2
  corners = [corner * -1, corner * vec2(1, -1), corner, corner * vec2(-1, 1)]
  Outline.through(corners) else panic("a rectangle has an outline")
}

pub fn Sheet.new(glass: Glass, seed: u32) -> Sheet {
  claim result.glass == glass and result.seed == seed
  claim result.pieces.size == 1 and result.pieces[0].place == :bench

  if whole.area() != full_area { panic("a rectangle's corners need no rounding") }
  Sheet { glass, seed, pieces: [Piece { outline: whole, place: :bench }] }
}

// A piece that's on the shelf or in a window.
pub data Kept { outline: Outline, glass: Glass, place: Place }

pub spec fn Sheet.kept(self, number: Int) -> Kept? {
  if not 0 <= number < @pieces.size { return none }
  Piece { outline, place } = @pieces[number]
  if place is :shelf | :window { Kept { outline, glass: @glass, place } } else { none }
}

// Whether it's the same sheet, and has just the same pieces on the shelf and in windows.
pub spec fn Sheet.keeps_as(self, before: Sheet) -> Bool {
  @seed == before.seed and every number: Int { @kept(number) == before.kept(number) }
}

pub fn Sheet.area_in(self, place: Place) -> Int {
  @pieces.sum(piece => if piece.place == place { piece.outline.area() } else { 0 })
}

// Areas in whole square centimeters, as the page shows them.
pub data Tally { bench: Int, shelf: Int, scrap: Int, window: Int }

// Rounding each figure by itself could lose a centimeter, so this rounds their running totals.
pub fn Sheet.tally(self) -> Tally {
  claim result.bench + result.shelf + result.scrap + result.window == square_centimeters
  claim (result.bench * square_centimeter - @area_in(:bench)).abs() < square_centimeter
  claim (result.shelf * square_centimeter - @area_in(:shelf)).abs() < square_centimeter
  claim (result.scrap * square_centimeter - @area_in(:scrap)).abs() < square_centimeter
  claim (result.window * square_centimeter - @area_in(:window)).abs() < square_centimeter

  (bench, shelf) = (@area_in(:bench), @area_in(:shelf))
  (scrap, window) = (@area_in(:scrap), @area_in(:window))
  proof places_add_up(self)
  Tally {
    bench: rounded(bench),
    shelf: rounded(bench + shelf) - rounded(bench),
    scrap: rounded(bench + shelf + scrap) - rounded(bench + shelf),
    window: rounded(bench + shelf + scrap + window) - rounded(bench + shelf + scrap),
  }
}

fn rounded(area: Int) -> Int { (area + square_centimeter / 2).floor_div(square_centimeter) }

proof fn places_add_up(sheet: Sheet) {
  claim sheet.area_in(:bench)
      + sheet.area_in(:shelf)
      + sheet.area_in(:scrap)
      + sheet.area_in(:window)
    == full_area
}

// Divides one piece along a crack that ran in it. One part keeps its number, and the other is added
// at the end. Returns false if the crack doesn't divide it.
pub fn Sheet.split(edit self, number: Int, crack: Crack) -> Bool {
  require 0 <= number < @pieces.size
  proved require crack.is_in(@pieces[number].outline, @glass, @seed)
  spec before = old @pieces
  claim if not result { identical(self, old self) }
  claim if result { @pieces.size == before.size + 1 }
  claim if result {
    before[number].outline.is_shared_by(@pieces[number].outline, @pieces[before.size].outline)
  }

  claim if result {
    every part in [@pieces[number], @pieces[before.size]] {
      part.place == before[number].place
        and part.outline.is_cut_from(before[number].outline, crack.path())
    }
  }

  // No other piece is harmed.
  claim every other in 0..before.size { other == number or @pieces[other] == before[other] }

  (one, other) = @pieces[number].outline.split(crack.path()) else return false
  place = @pieces[number].place
  @pieces[number] = Piece { outline: one, place }
  @pieces.push(Piece { outline: other, place })
  true
}

pub fn Sheet.move(edit self, number: Int, place: Place) {
  require 0 <= number < @pieces.size
  claim @pieces == (old @pieces).with_item_at(number, Piece { ..old @pieces[number], place })

  @pieces[number].place = place
}
