// What the page says about the state of the workshop.
import ./rules/fit { most_short_in_hollow }
import ./rules/glass { Glass }
import ./rules/outline { square_centimeter }
import ./rules/sheet { Part, Tally }
import ./shop/apprentice { Apprentice }
import ./shop/hint { Offer }
import ./shop/studio { Fate, Studio }
import ./shop/workshop { Workshop }

const yellow_warning = "Where it's yellow, the score bends more than this glass allows."

pub data Advice { headline: Text, tip: Text = "" }

// An offcut on the shelf. Its area is to the nearest square centimeter.
pub data Shelved { key part: Part, glass: Glass, area: Int }

pub data Status {
  advice: Advice,
  is_watching: Bool,
  question: Text?,
  is_laying_out: Bool,
  is_cracking: Bool,
  is_spoiled: Bool,
  is_bench_bare: Bool,
  can_hint: Bool,
  can_move_pattern: Bool,
  can_take_back: Bool,
  glass: Glass,
  tally: Tally,
  shelf: List<Shelved>,
  sheet_number: u32,
  window_title: Text,
  glazed_count: Int,
  pane_count: Int,
}

pub fn Status.new(studio: Studio) -> Status {
  shop = studio.shop
  Status {
    advice: advice_for(studio),
    is_watching: studio.apprentice is not none,
    question: studio.asking.map(asked => warning_of(asked.fate)),
    is_laying_out: studio.laying is not none,
    is_cracking: shop.bench.is_cracking(),
    is_spoiled: is_spoiled(shop),
    is_bench_bare: shop.is_bench_bare(),
    can_hint: studio.can_hint(),
    can_move_pattern: shop.bench.can_move_pattern(),
    can_take_back: shop.can_take_back(),
    glass: shop.bench.sheet.glass,
    tally: shop.bench.sheet.tally(),
    shelf: shop.shelf.map(offcut => Shelved {
      part: offcut.part(),
      glass: offcut.piece.shard.glass,
      area: (offcut.area() + square_centimeter / 2) / square_centimeter,
    }),
    sheet_number: shop.bench.sheet.seed,
    window_title: shop.panel().title,
    glazed_count: shop.panel().glazed_count(),
    pane_count: shop.panel().panes.size,
  }
}

fn is_spoiled(shop: Workshop) -> Bool {
  not shop.is_bench_bare() and shop.bench.fit.verdict() == :spoiled
}

fn warning_of(fate: Fate) -> Text {
  outcome = match (fate.shelved, fate.scrapped) {
    (_, 0) => "all that's on the bench goes on the shelf"
    (0, _) => "all that's on the bench goes on the heap"
    (shelved, scrapped) =>
      "{shelved.with_noun("piece goes", "pieces go")} on the shelf, and {scrapped} on the heap"
  }

  pushed_off = fate.pushed_off.with_noun("offcut goes", "offcuts go")
  room = if fate.pushed_off > 0 {
    " To make room, {pushed_off} from the shelf to the heap."
  } else {
    ""
  }

  "You've begun to cut a piece from it. If you go on, {outcome}.{room}"
}

fn say(headline: Str, tip: Str = "") -> Advice { Advice { headline, tip } }

fn advice_for(studio: Studio) -> Advice {
  if studio.apprentice is some(her) {
    return say(narration(her, studio.shop), "Touch the bench to take the cutter yourself.")
  }

  if studio.laying is not none {
    return say(
      "Drag the pattern, or turn it by its handle.",
      "Stripes show where it lacks glass. Press Move pattern again to finish.",
    )
  }

  match studio.hint {
    :offered(offer) => advice_on(offer, studio.shop)
    :old_score => say("An old score is in the way.", "Move the pattern, or take a new sheet.")
    :no_way => say("The apprentice sees no safe cut here.", "Try a new sheet, or a kinder glass.")
    :no_room => say(
      "The apprentice found no place for the pattern on this glass.",
      "Take a new sheet, or choose a smaller pane.",
    )
    :unasked => news_of(studio.shop)
  }
}

fn advice_on(offer: Offer, shop: Workshop) -> Advice {
  how_to_press = if offer.cut.wants_taps() {
    "It's a tight curve, so give it only quick taps, in the ring."
  } else {
    "It's a gentle line, so press it firmly, in the ring."
  }

  match offer.progress(shop) {
    :untraced => say("Score along the beads, from edge to edge.", how_to_press)
    :traced => say("Now break it.", how_to_press)
    :made_yellow =>
      say(yellow_warning, "Give it only quick taps, as light as you can, in the ring.")
  }
}

fn narration(her: Apprentice, shop: Workshop) -> Text {
  is_fresh = shop.time - shop.news_time < 3.5
  if shop.is_bench_bare() or (is_fresh and shop.news is :glazed(_) | :ended(:broke(:ran_away, _))) {
    return news_of(shop).headline
  }

  if is_spoiled(shop) { return "That sheet is spoiled, so she'll take another." }
  match her.cut {
    some(:hollow) if her.is_rash => "She's trying a deep inward curve in one go."
    some(_) if her.is_rash => "She's asking a lot of this glass."
    some(:bite) => "She takes only a shallow bite out of the hollow."
    some(:hollow) => "Just a thin crescent is left, and its near edge will help the crack to turn."
    some(:nibble) => "She nibbles off what stands proud."
    else => "The apprentice scores from edge to edge, and presses on the line."
  }
}

fn news_of(shop: Workshop) -> Advice {
  if shop.is_bench_bare() and shop.news != :must_choose_pane {
    return say(
      "The window is finished, flaws and all.",
      "Go on to the next one, or touch a pane to cut it again.",
    )
  }

  match shop.news {
    :fresh_sheet => say(
      "Drag along one side of the pattern, from edge to edge of the glass.",
      "Then press beside your score to break it.",
    )
    :must_choose_pane => say(
      "Choose a pane first.",
      "The window is full, so touch the pane that you'd like to cut again.",
    )
    :offcut_laid if shop.bench.breaking is not none =>
      say("There's a crack open in this offcut.", "Press again to finish it first.")
    :offcut_laid if is_spoiled(shop) => say(
      "Here's your offcut, but it doesn't cover the pattern.",
      "Move the pattern onto it, or ask for a hint.",
    )
    :offcut_laid => say("Here's your offcut.", verdict_on(shop))
    :scored(false) => say("Now press beside the score.", "Hold longer to press harder.")
    :scored(true) => say(
      yellow_warning,
      "Light taps may coax the crack around, and so may a near edge on the inside.",
    )
    :wheel_lifted => say("The wheel can't double back, so it lifted.", "Take one side at a time.")
    :missed_glass => say("That left no score.", "Drag right across the glass.")
    :missed_score => say(
      "There's no score near there to press.",
      "Press on the same piece as a score, or drag to make one.",
    )
    :must_finish_crack =>
      say("There's a crack open in the glass.", "Press again to finish it first.")
    :cracking => say("The crack is running.")
    :ended(:stalled) => say("The crack has stopped short.", "Press again to drive it on.")
    :ended(:died) => say("The crack found no way out, and the glass held.", "Try another line.")
    :ended(:broke(:followed, _)) => say("A clean break.", verdict_on(shop))
    :ended(:broke(:outran_score, _)) =>
      say("The score ended before the edge, so the crack chose its own way.", verdict_on(shop))
    :ended(:broke(:ran_away, _)) =>
      say("The bend was too much, and the crack ran away.", verdict_on(shop))
    :taken_back =>
      say("The break is taken back.", "Press beside the score again. Lighter taps may hold a bend.")
    :pattern_moved => say("The pattern is laid out.", verdict_on(shop))
    :glazed(grade) =>
      say("Into the window it goes: {grade.words}.", "Here's a sheet for the next pane.")
  }
}

fn verdict_on(shop: Workshop) -> Text {
  fit = shop.bench.fit
  match fit.verdict() {
    :fits => "The piece fits."
    :spoiled if not fit.is_too_small() => "It's over {most_short_in_hollow} mm short in the deep hollow or at a horn. Take a new sheet, and go in by bites."
    :spoiled => "The piece is too small for its pattern now. Move the pattern, or take a new sheet."
    :too_big => "The glass still stands {fit.proud.to_fixed(0)} mm proud of the pattern."
  }
}
