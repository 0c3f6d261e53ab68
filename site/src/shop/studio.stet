// Who has the cutter. The apprentice works until the visitor touches anything, and takes over
// again when she's asked to.
//
// The page makes and changes the workshop only through a Studio, whose three ways in all say
// `uses nothing`. That covers everything that they call, from turning a drag into a score to
// dividing a piece, so no clock or dice can have a say in how the glass breaks.
import shading { Vec2 }
import ../rules/glass { Glass }
import ../rules/pull { Pressure }
import ../rules/score { Score }
import ../rules/sheet { Part }
import ./apprentice { Apprentice }
import ./bench { Bench, Scoring }
import ./hint
import ./laying { Laying }
import ./plan { Plan }
import ./ruler { Nudge, Ruler }
import ./workshop { Workshop }

// Places are in millimeters on the bench.
pub type Command =
  | move(Vec2)
  | put_down(Vec2)
  | lift
  | leave
  | by_ruler(Move)
  | choose_pane(Int)
  | next_pane
  | choose_glass(Glass)
  | choose_offcut(Part)
  | new_sheet
  | next_window
  | move_pattern
  | cancel
  | take_back
  | hint
  | trade_places
  | answer(is_yes: Bool)

// What the keys do in place of a pointer. A press is at the ruler's middle.
pub type Move = nudge(Nudge) | score | press(Pressure)

pub type Hint = unasked | offered(Plan) | old_score | no_way | no_room

// How many of the pieces on the bench would go on the shelf and on the heap, and how many offcuts
// would be pushed off the shelf.
pub data Fate { shelved: Int, scrapped: Int, pushed_off: Int }

// A choice that would take her half-cut glass off the bench.
pub data Question { choice: Command, fate: Fate }

// While it's `asking`, everything waits until she answers.
pub type Studio {
  pub readonly shop: Workshop,
  pub readonly apprentice: Apprentice?,
  pub readonly hint: Hint = :unasked,
  pub readonly hint_time: F64 = 0,
  pub readonly ruler: Ruler = Ruler {},
  pub readonly shows_ruler: Bool = false,
  pub readonly laying: Laying? = none,
  pub readonly asking: Question? = none,
  before_hint: Scoring? = none,
}
  claim @laying is none or @asking is none
  claim @shop.is_shelf_within_limit()

pub fn Studio.new() -> Studio uses nothing { Studio { shop: Workshop(), apprentice: Apprentice() } }

pub fn Studio.obey(edit self, command: Command) uses nothing {
  // Her half-cut sheet stays on the bench, whatever she touches, unless she says that it's to go or
  // has just laid the pattern where the piece is spoiled or accepted. Taking back mends the sheet,
  // so it has a claim of its own.
  claim if old @has_work_to_lose() and command is not :new_sheet | :answer(true) | :take_back {
    @shop.bench.sheet == old @shop.bench.sheet
      or (old @laying is some(laying) and not (old @shop.bench).is_half_cut_at(laying.pose))
  }

  // Taking back changes no window, and leaves the same sheet on the bench.
  claim if command is :take_back { @shop.has_same_work_as(old @shop) }

  // With nothing to take back, asking to does nothing at all.
  claim if command is :take_back and not old @shop.can_take_back() { identical(self, old self) }

  // While she's being asked, nothing but a yes changes anything.
  claim if old @asking is not none and command is not :answer(true) {
    identical(self, Studio { ..old self, asking: @asking })
  }

  // While she lays out, nothing is scored or pressed, and Escape leaves all as it was.
  claim if old @laying is not none and (command.is_by_hand() or command is :cancel) {
    identical(@shop, old @shop)
  }

  if command is :take_back and not @shop.can_take_back() { return }
  if edit @laying is some(laying) and command.is_by_hand() {
    guide(edit laying, command)
  } else if @laying.take() is some(laying) {
    if command is :cancel { return }
    @shop.move_pattern(laying.pose)
    if command is not :move_pattern { @weigh(command) }
  } else {
    @weigh(command)
  }
}

// Whether it comes from the pointer, or from the keys that stand in for one.
fn Command.is_by_hand(self) -> Bool {
  self is :move(_) | :put_down(_) | :lift | :leave | :by_ruler(_)
}

fn guide(edit laying: Laying, command: Command) {
  match command {
    :put_down(at) => laying.grab(at)
    :move(at) => laying.drag_to(at)
    :lift | :leave => laying.let_go()
    :by_ruler(:nudge(nudge)) => laying.nudge(nudge)
    else => {}
  }
}

// Asks first if the command would lose her work, and otherwise carries it out.
fn Studio.weigh(edit self, command: Command) {
  proved require @laying is none
  claim if old @has_work_to_lose() and command is not :new_sheet | :answer(true) | :take_back {
    @shop.bench.sheet == old @shop.bench.sheet
  }

  claim if command is :take_back { @shop.has_same_work_as(old @shop) }
  claim if old @asking is not none and command is not :answer(true) {
    identical(self, Studio { ..old self, asking: @asking })
  }

  if @asking is some(question) {
    :answer(is_yes) = command else return
    chosen = copy question.choice
    @asking = none
    if is_yes { @carry_out(chosen) }
  } else if @has_work_to_lose() and @is_another_choice(command) {
    // She can't lift her hand while she's being asked.
    @shop.take_hand_away()
    @asking = Question { choice: command, fate: @fate_after(command) }
  } else {
    @carry_out(command)
  }
}

// The choice is tried on a copy, so that the question says what will really happen.
fn Studio.fate_after(self, choice: Command) -> Fate {
  proved require @asking is none and @laying is none

  var trial = copy self
  trial.carry_out(choice)
  shelved = @shop.bench.pieces.count(piece => trial.shop.slot_of(piece.part()) is not none)
  Fate {
    shelved,
    scrapped: @shop.bench.pieces.size - shelved,
    pushed_off: @shop.shelf.count(offcut => {
      choice != :choose_offcut(offcut.part()) and trial.shop.slot_of(offcut.part()) is none
    }),
  }
}

fn Studio.has_work_to_lose(self) -> Bool { @apprentice is none and @shop.bench.is_half_cut() }

// Whether it chooses an offcut, or a glass, a pane or a window other than the one that's on the
// bench.
fn Studio.is_another_choice(self, command: Command) -> Bool {
  match command {
    :choose_glass(glass) => @shop.is_bench_bare() or glass != @shop.bench.sheet.glass
    :choose_pane(pane) => @shop.is_bench_bare() or pane != @shop.pane
    :choose_offcut(part) => @shop.slot_of(part) is not none
    :next_pane | :next_window => true
    else => false
  }
}

fn Studio.carry_out(edit self, command: Command) {
  proved require @asking is none and @laying is none
  claim old @is_another_choice(command)
    or command is :new_sheet | :take_back
    or @shop.bench.sheet == old @shop.bench.sheet
  claim if command is :take_back { @shop.has_same_work_as(old @shop) }

  if command is :choose_glass(_) | :choose_offcut(_) | :answer(_) | :cancel
      and not @is_another_choice(command) {
    return
  }

  if command is :move_pattern and not @shop.bench.can_move_pattern() { return }
  is_watching = @apprentice is not none
  if is_watching and command is :move(_) | :lift | :leave { return }
  if is_watching { @shop.take_hand_away() }
  @apprentice = none
  if not command.is_by_hand() { @hint = :unasked }
  if command is :put_down(_) | :move_pattern | :trade_places { @shows_ruler = false }

  match command {
    :move(at) => @shop.move_hand(at)
    :put_down(at) => {
      @shop.move_hand(at)
      @shop.put_hand_down()
    }
    :lift => @shop.lift_hand()
    :leave => @shop.take_hand_away()
    :by_ruler(move) => @use_ruler(move)
    :choose_pane(pane) => if @is_another_choice(command) { @shop.choose_pane(pane) }
    :next_pane => @shop.choose_pane((@shop.pane + 1) % @shop.panel().panes.size)
    :choose_glass(glass) => @shop.take_sheet(glass)
    :choose_offcut(part) => @shop.take_offcut(part)
    :new_sheet => @shop.take_sheet(@shop.bench.sheet.glass)
    :next_window => @shop.next_window()
    :move_pattern => {
      @shop.take_hand_away()
      @laying = Laying(@shop.bench.pose)
    }
    :take_back => @shop.take_back()
    :hint => if @can_hint() { @give_hint() }
    :trade_places => if not is_watching {
      @shop.take_hand_away()
      @apprentice = Apprentice()
    }
    :answer(_) | :cancel => {}
  }
}

fn Studio.give_hint(edit self) {
  (@hint_time, @before_hint) = (@shop.time, @shop.bench.scoring())
  if @shop.bench.fit.verdict() == :too_big {
    @hint = hint_for(@shop.bench)
  } else if hint.room_for_pattern(@shop.bench) is some(pose) {
    @shop.move_pattern(pose)
  } else {
    @hint = :no_room
  }
}

fn hint_for(bench: Bench) -> Hint {
  if hint.cut_to_offer(bench) is some(cut) { return :offered(cut) }
  if hint.cut_to_offer(bench.unscored()) is none { :no_way } else { :old_score }
}

fn Studio.use_ruler(edit self, move: Move) {
  @shows_ruler = true
  match move {
    :nudge(nudge) => @ruler.nudge(nudge)
    :score => @shop.perform(:score(Score.along(@ruler.places()), false))
    :press(pressure) => @shop.perform(:press(@ruler.middle, pressure))
  }
}

// Whether a drag has hold of the cutter or the pattern.
pub fn Studio.is_dragging(self) -> Bool {
  @shop.hand.grip is not :hovering | :away or @laying?.is_held() == true
}

// Whether a cut is on offer, and a score that she has drawn since it appeared is yellow anywhere.
pub fn Studio.has_yellow_since_hint(self) -> Bool {
  @hint is :offered(_) and @before_hint is some(earlier) and @shop.bench.has_yellow_since(earlier)
}

pub fn Studio.can_hint(self) -> Bool { @shop.bench.can_move_pattern() }

pub fn Studio.step(edit self, seconds: F32) uses nothing {
  claim if old @asking is not none { identical(self, old self) }

  if @asking is not none { return }
  if not @can_hint() { @hint = :unasked }
  if edit @apprentice is some(her) { her.step(edit @shop, seconds) }
  @shop.step(seconds)
}
