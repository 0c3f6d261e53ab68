// Moving glass between the rack, the bench, the shelf, the heap and the windows.
part of workshop

// The heap shows only its top layers.
const most_scraps = 60

// Where a scrap came from. On the bench, it had slid to `from`, and was on its way to `toward`.
pub type Origin =
  | bench(from: Vec2, toward: Vec2)
  | shelf(slot: Int)
  | window(window: Int, pane: Int, pose: Pose)

// A scrap set off for the heap at the time `since`.
pub data Scrap { shard: Shard, number: Int, origin: Origin, since: F64 }

pub fn Workshop.take_sheet(edit self, glass: Glass) {
  @clear_bench()
  @lay_new_sheet(@pane, glass)
}

pub fn Workshop.choose_pane(edit self, pane: Int) {
  @clear_bench()
  @lay_new_sheet(pane, @panel().panes[pane].glass)
}

pub fn Workshop.next_window(edit self) {
  @clear_bench()
  @window = (@window + 1) % @panels.size
  @pane = 0
  @go_on_from(0)
}

// The offcut leaves the shelf before any has to make room, so she gets it even if it's the
// smallest.
pub fn Workshop.take_offcut(edit self, part: Part) {
  claim if old (@slot_of(part) is not none and not @is_bench_bare()) {
    @bench.pieces.size == 1 and @bench.pieces[0].part() == part and @pane == old @pane
  }

  slot = @slot_of(part) else return
  if @is_bench_bare() { return @report(:must_choose_pane) }
  @sweep_bench()
  @lay_offcut(slot)
  @make_room()
  @report(:offcut_laid)
  @admire_if_it_fits()
}

fn Workshop.lay_offcut(edit self, slot: Int) {
  proved require @bench.pieces.is_empty()
  claim @bench.pieces.size == 1 and @bench.pieces[0].part() == old @shelf[slot].part()

  spec (on_bench, stored) = (@bench.sheet, @sheets)
  offcut = @shelf.remove(slot)
  prove every other in @shelf {
    other.part() != offcut.part()
      and kept(on_bench, stored, other.part()) == kept_as(other.piece.shard, :shelf)
  }

  shelf.put_away(edit @sheets, @bench.sheet)
  sheet = @sheets.swap_remove(offcut.part().sheet) else panic("a sheet is kept while any of it is")
  @bench = Bench.of_offcut(@panels[@window].panes[@pane].template, sheet, offcut.piece)
  (@sheet_time, @from_slot) = (@time, slot)
  prove every part: Part {
    kept(@bench.sheet, @sheets, part)
      == if part == offcut.part() { none } else { kept(on_bench, stored, part) }
  }

  prove shelf.are_put_away(@sheets, @sheets_taken)
}

fn Workshop.go_on_from(edit self, first: Int) {
  proved require @bench.pieces.is_empty()

  if @panel().empty_pane_from(first) is some(pane) {
    @lay_new_sheet(pane, @panel().panes[pane].glass)
  }
}

fn Workshop.lay_new_sheet(edit self, pane: Int, glass: Glass) {
  proved require @bench.pieces.is_empty()

  @sheets_taken += 1
  bench = Bench(@panel().panes[pane].template, glass, u32(@sheets_taken))
  shelf.put_away(edit @sheets, @bench.sheet)
  (@pane, @bench, @sheet_time, @from_slot) = (pane, bench, @time, none)
  @report(:fresh_sheet)
}

fn Workshop.clear_bench(edit self) {
  claim @bench.pieces.is_empty()

  @sweep_bench()
  @make_room()
}

// A piece that fits goes into the window, in place of any that was there, and the rest goes on the
// shelf or the heap. A sheet that hasn't been touched goes back on the rack instead.
fn Workshop.sweep_bench(edit self) {
  claim @bench.pieces.is_empty() and @way_back is :nowhere
  claim if old (not @bench.pieces.is_empty() and @bench.fit.verdict() == :fits) {
    identical(@panels[@window].glazed[@pane]?.shard, some(old @bench.pieces[0].shard))
      and identical(
        @panels[@window].glazed[@pane]?.pose,
        some(old @bench.pieces[0].pattern_at(@bench.pose)),
      )
  } else {
    identical(@panels, old @panels)
  }

  // No piece that's set in another pane is lost or changed.
  claim @panels.size == old @panels.size
  claim every window, panel in old @panels {
    @panels[window].glazed.size == panel.glazed.size and every pane, piece in panel.glazed {
      (window, pane) == (@window, @pane) or identical(@panels[window].glazed[pane], piece)
    }
  }

  (@fit_time, @way_back) = (none, :nowhere)
  if @is_bench_bare() { return }
  if @bench.fit.verdict() == :fits {
    @empty_pane()
    @glaze()
    @collect_swept()
  } else if @from_slot is none and @bench.is_untouched() {
    @put_sheet_back()
  } else {
    _ = @bench.clear()
    @collect_swept()
  }
}

fn Workshop.put_sheet_back(edit self) {
  proved require @from_slot is none and @bench.is_untouched() and @bench.fit.verdict() != :fits
  proved require @way_back is :nowhere
  claim @bench.pieces.is_empty()

  _ = @bench.clear()
  _ = @bench.collect_swept()
  @sheets_taken -= 1
}

fn Workshop.glaze(edit self) {
  proved require not @bench.pieces.is_empty() and set_in(@panels, @window, @pane) is none
  proved require @way_back is :nowhere

  spec before = @panels
  piece = @bench.clear() else return
  part = piece.part()
  @panels[@window].glazed[@pane] = Glazed {
    shard: piece.shard,
    part,
    pose: piece.pattern_at(@bench.pose),
    from: piece.shown,
    since: @time,
  }

  prove part_in(@panels, @window, @pane) == part
  prove every window: Int, pane: Int {
    (window, pane) == (@window, @pane)
      or identical(set_in(@panels, window, pane), set_in(before, window, pane))
  }

  prove every window: Int, pane: Int { part_in(before, window, pane) != part }
  prove account.are_all_different(@panels)
}

// A piece that's replaced becomes its own sheet's scrap, whatever its size.
fn Workshop.empty_pane(edit self) {
  proved require @way_back is :nowhere

  piece = @panels[@window].glazed[@pane].take() else return
  if piece.part is some(part) { shelf.write_off(edit @bench, edit @sheets, part) }
  prove account.are_all_different(@panels)
  prove account.are_windows_counted(@bench.sheet, @sheets, @panels)
  prove account.is_all_in_windows(@bench.sheet, @sheets, @panels)
  prove shelf.are_put_away(@sheets, @sheets_taken)
  @toss(piece.shard, :window(@window, @pane, piece.pose))
}

fn Workshop.collect_swept(edit self) {
  proved require @bench.sheet.seed <= @sheets_taken

  swept = @bench.collect_swept()
  for i, piece in swept {
    invariant bench.are_counted(swept[i..], @bench.sheet, :scrap)
    invariant account.are_worth_keeping(@shelf)
    invariant account.is_shelf_counted(@bench.sheet, @sheets, @shelf)
    invariant account.is_all_on_shelf(@bench.sheet, @sheets, @shelf)
    invariant account.are_windows_counted(@bench.sheet, @sheets, @panels)
    invariant account.is_all_in_windows(@bench.sheet, @sheets, @panels)

    if shelf.is_worth_keeping(piece) {
      @bench.reassign(piece.number, :shelf)
      @shelf.push(Offcut { piece, since: @time })
    } else {
      @toss(piece.shard, :bench(piece.shown, piece.offset))
    }
  }
}

// The shelf has at most eight, and still would if the latest break were taken back.
pub spec fn Workshop.is_shelf_within_limit(self) -> Bool {
  @shelf.size <= 8 and if @way_back.before_break() is some(before) { before.shelf.size <= 8 }
}

fn Workshop.make_room(edit self) {
  claim @shelf.size == min(old @shelf.size, 8) and identical(@panels, old @panels)

  while @shelf.size > shelf.capacity {
    slot = shelf.first_to_go(@shelf)
    Offcut { piece, since } = @shelf.remove(slot)
    shelf.write_off(edit @bench, edit @sheets, piece.part())
    @toss(
      piece.shard,
      if since == @time { :bench(piece.shown, piece.offset) } else { :shelf(slot) },
    )
  }
}

fn Workshop.toss(edit self, shard: Shard, origin: Origin) {
  @scraps.push(Scrap { shard, number: (@scraps.last()?.number else 0) + 1, origin, since: @time })
  if @scraps.size > most_scraps { @scraps.remove_range(0, @scraps.size - most_scraps) }
}

pub fn Workshop.slot_of(self, part: Part) -> Int? {
  @shelf.find_where(offcut => offcut.part() == part)
}
