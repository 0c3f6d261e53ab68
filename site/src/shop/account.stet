// The account of glass, which says that each part of every sheet is in just one place. It's only
// for claims, so none of it runs.
import ../rules/outline { square_centimeter }
import ../rules/sheet { Kept, Part, Place, Sheet }
import ./panel { Glazed, Panel }
import ./shard { Shard }
import ./shelf { Offcut, Sheets, kept }

// A Workshop claims this of its glass as it is, and as Take back would leave it. So a new rule
// about where glass may be goes here, and covers both.
pub spec fn is_true(
  on_bench: Sheet,
  sheets: Sheets,
  offcuts: [Offcut],
  panels: [Panel],
  sheets_taken: Int,
) -> Bool {
  // No glass is used twice. Each piece on the shelf or in a window is a different one that its own
  // sheet counts there, edge for edge. The claims on Bench say the same of the bench.
  is_shelf_counted(on_bench, sheets, offcuts)
    and are_windows_counted(on_bench, sheets, panels)
    and are_all_different(panels)
    // No glass is lost. Whatever a sheet counts on the shelf or in a window is really there.
    and is_all_on_shelf(on_bench, sheets, offcuts)
    and is_all_in_windows(on_bench, sheets, panels)
    // No two sheets have the same number, unless the first went back on the rack.
    and shelf.are_put_away(sheets, sheets_taken)
    and not sheets.has(on_bench.seed)
    and (on_bench.seed <= sheets_taken or every piece in on_bench.pieces { piece.place == :scrap })
    and are_worth_keeping(offcuts)
}

pub spec fn is_shelf_counted(on_bench: Sheet, sheets: Sheets, offcuts: [Offcut]) -> Bool {
  every i, offcut in offcuts {
    kept(on_bench, sheets, offcut.part()) == kept_as(offcut.piece.shard, :shelf)
      and every j in 0..i { offcuts[j].part() != offcut.part() }
  }
}

pub spec fn are_windows_counted(on_bench: Sheet, sheets: Sheets, panels: [Panel]) -> Bool {
  every window: Int, pane: Int {
    if set_in(panels, window, pane) is some(piece) and piece.part is some(part) {
      kept(on_bench, sheets, part) == kept_as(piece.shard, :window)
    }
  }
}

pub spec fn are_all_different(panels: [Panel]) -> Bool {
  every window: Int, pane: Int, other_window: Int, other_pane: Int {
    if part_in(panels, window, pane) is some(part)
        and part_in(panels, other_window, other_pane) == part {
      window == other_window and pane == other_pane
    }
  }
}

pub spec fn is_all_on_shelf(on_bench: Sheet, sheets: Sheets, offcuts: [Offcut]) -> Bool {
  every part: Part {
    if kept(on_bench, sheets, part)?.place == :shelf {
      any offcut in offcuts { offcut.part() == part }
    }
  }
}

pub spec fn is_all_in_windows(on_bench: Sheet, sheets: Sheets, panels: [Panel]) -> Bool {
  every part: Part {
    if kept(on_bench, sheets, part)?.place == :window {
      any window: Int, pane: Int { part_in(panels, window, pane) == part }
    }
  }
}

pub spec fn are_worth_keeping(offcuts: [Offcut]) -> Bool {
  every offcut in offcuts {
    offcut.area() >= 30 * square_centimeter and offcut.piece.has_own_crack()
  }
}

pub spec fn kept_as(shard: Shard, place: Place) -> Kept {
  Kept { outline: shard.outline, glass: shard.glass, place }
}

pub spec fn set_in(panels: [Panel], window: Int, pane: Int) -> Glazed? {
  if 0 <= window < panels.size and 0 <= pane < panels[window].glazed.size {
    panels[window].glazed[pane]
  } else {
    none
  }
}

pub spec fn part_in(panels: [Panel], window: Int, pane: Int) -> Part? {
  if set_in(panels, window, pane) is some(piece) { piece.part } else { none }
}
