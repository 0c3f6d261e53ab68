// The whole workshop: the bench, the windows, the shelf, the heap of scraps, and the hand. This
// file has its state and the claims on that, and each of its parts has one kind of work.
import math
import shading { Vec2 }
import ../rules/crack { Course }
import ../rules/designs
import ../rules/fit { Grade }
import ../rules/glass { Glass }
import ../rules/pose { Pose }
import ../rules/pull { Pressure }
import ../rules/score { Score }
import ../rules/sheet { Part }
import ./account { kept_as, part_in, set_in }
import ./bench { Bench, Lying, Outcome }
import ./hand { Gesture, Hand }
import ./panel { Glazed, Panel }
import ./shard { Shard }
import ./shelf { Offcut, Sheets, kept }

part workshop/handwork, workshop/stock, workshop/taking_back, workshop/timing

// The last thing that happened.
pub type News =
  | fresh_sheet
  | offcut_laid
  | must_choose_pane
  | scored(is_sharp: Bool)
  | wheel_lifted
  | missed_glass
  | missed_score
  | must_finish_crack
  | cracking
  | ended(Outcome)
  | taken_back
  | pattern_moved
  | glazed(Grade)

// `pane` is the one that's being cut. `crack_phase` is how far the crack is into its latest step,
// from 0 to 1. `lamp` is how bright the light box is, which is switched off when it's bare.
// The `shelf` is in the order that its offcuts came. If the glass on the bench is one of them, it
// came `from_slot`. Times are in seconds.
pub type Workshop {
  pub readonly panels: List<Panel>,
  pub readonly window: Int = 0,
  pub readonly pane: Int = 0,
  pub readonly bench: Bench,
  pub readonly hand: Hand = Hand {},
  pub readonly shelf: List<Offcut> = [],
  pub readonly scraps: List<Scrap> = [],
  pub readonly news: News = :fresh_sheet,
  pub readonly news_time: F64 = 0,
  pub readonly sheets_taken: Int = 1,
  pub readonly sheet_time: F64 = -10,
  pub readonly from_slot: Int? = none,
  pub readonly crack_phase: F32 = 0,
  pub readonly lamp: F32 = 1,
  pub readonly time: F64 = 0,
  fit_time: F64? = none,
  sheets: Sheets = Map(),
  way_back: WayBack = :nowhere,
}
  // A piece is compared with the pattern of the very pane that it would go into.
  claim @bench.pieces.is_empty() or @bench.template == @panels[@window].panes[@pane].template

  // A fresh sheet is the last one that was taken, so it can go back on the rack.
  claim @bench.pieces.is_empty() or @from_slot is not none or @bench.sheet.seed == @sheets_taken

  // No glass is lost or used twice, and none would be if she went back.
  claim account.is_true(@bench.sheet, @sheets, @shelf, @panels, @sheets_taken)
  claim if @way_back.before_break() is some(before) {
    account.is_true(before.bench.sheet, before.sheets, before.shelf, @panels, @sheets_taken)
  }

  // She can only go back to the glass that's on the bench, with no crack open in it.
  claim if @way_back.before_break() is some(before) {
    not @bench.pieces.is_empty()
      and not before.bench.pieces.is_empty()
      and before.bench.breaking is none
      and before.bench.sheet.seed == @bench.sheet.seed
      and before.bench.template == @bench.template
  }

pub fn Workshop.new() -> Workshop {
  panels = designs.all().map(design => Panel(design))
  first = panels[0].panes[0]
  Workshop { bench: Bench(first.template, first.glass, 1), panels }
}

pub fn Workshop.panel(self) -> read Panel { @panels[@window] }

// The bench is only bare once the window is full.
pub fn Workshop.is_bench_bare(self) -> Bool { @bench.pieces.is_empty() }

fn Workshop.report(edit self, news: News) { (@news, @news_time) = (news, @time) }
