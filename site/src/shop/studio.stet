// Who has the cutter. The apprentice works until the visitor touches anything, and takes over
// again when she's asked to.
//
// The page makes and changes the workshop only through a Studio, whose three ways in all say
// `uses nothing`. That covers everything that they call, from turning a drag into a score to
// dividing a piece, so no clock or dice can have a say in how the glass breaks.
import shading { Vec2 }
import ../rules/glass { Glass }
import ../rules/pull { Pressure }
import ../rules/score { Score }
import ../rules/sheet { Part }
import ./apprentice { Apprentice }
import ./hint { Hint }
import ./laying { Laying }
import ./ruler { Nudge, Ruler }
import ./workshop { Workshop }

// Places are in millimeters on the bench.
pub type Command =
  | move(Vec2)
  | put_down(Vec2)
  | lift
  | leave
  | by_ruler(Move)
  | choose_pane(Int)
  | next_pane
  | choose_glass(Glass)
  | choose_offcut(Part)
  | new_sheet
  | next_window
  | move_pattern
  | cancel
  | take_back
  | hint
  | trade_places
  | answer(is_yes: Bool)

// What the keys do in place of a pointer. A press is at the ruler's middle.
pub type Move = nudge(Nudge) | score | press(Pressure)

// How many of the pieces on the bench would go on the shelf and on the heap, and how many offcuts
// would be pushed off the shelf.
pub data Fate { shelved: Int, scrapped: Int, pushed_off: Int }

// Each of these clears the bench, to lay other glass on it.
pub type Choice = pane(Int) | glass(Glass) | offcut(Part) | next_window

fn Choice.make(self, edit shop: Workshop) {
  match self {
    :pane(pane) => shop.choose_pane(pane)
    :glass(glass) => shop.take_sheet(glass)
    :offcut(part) => shop.take_offcut(part)
    :next_window => shop.next_window()
  }
}

// A choice that would take her half-cut glass off the bench.
pub data Question { choice: Choice, fate: Fate }

// While it's `asking`, everything waits until she answers.
pub type Studio {
  pub readonly shop: Workshop,
  pub readonly apprentice: Apprentice?,
  pub readonly hint: Hint = :unasked,
  pub readonly ruler: Ruler = Ruler {},
  pub readonly shows_ruler: Bool = false,
  pub readonly laying: Laying? = none,
  pub readonly asking: Question? = none,
}
  claim @laying is none or @asking is none
  claim @shop.is_shelf_within_limit()

pub fn Studio.new() -> Studio uses nothing { Studio { shop: Workshop(), apprentice: Apprentice() } }

pub fn Studio.obey(edit self, command: Command) uses nothing {
  // Her half-cut sheet stays on the bench, whatever she touches, unless she says that it's to go or
  // has just laid the pattern where the piece is spoiled or accepted. Taking back mends the sheet,
  // so it has a claim of its own.
  claim if old @has_work_to_lose() and command is not :new_sheet | :answer(true) | :take_back {
    @shop.bench.sheet == old @shop.bench.sheet
      or (old @laying is some(laying) and not (old @shop.bench).is_half_cut_at(laying.pose))
  }

  // Taking back changes no window, and leaves the same sheet on the bench.
  claim if command is :take_back { @shop.has_same_work_as(old @shop) }

  // With nothing to take back, asking to does nothing at all.
  claim if command is :take_back and not old @shop.can_take_back() { identical(self, old self) }

  // While she's being asked, nothing but a yes changes anything.
  claim if old @asking is not none and command is not :answer(true) {
    identical(self, Studio { ..old self, asking: @asking })
  }

  // While she lays out, nothing is scored or pressed, and Escape leaves all as it was.
  claim if old @laying is not none and (command.is_by_hand() or command is :cancel) {
    identical(@shop, old @shop)
  }

  if @asking is not none {
    @obey_while_asking(command)
  } else if @laying is none {
    @carry_out(command)
  } else {
    // She's laying out, and any command that isn't about that ends it first.
    match command {
      _ if command.is_by_hand() => if edit @laying is some(laying) { guide(edit laying, command) }
      :take_back if not @shop.can_take_back() => {}
      :cancel => @laying = none
      :move_pattern => @set_pattern_down()
      else => {
        @set_pattern_down()
        @carry_out(command)
      }
    }
  }
}

pub fn Studio.step(edit self, seconds: F32) uses nothing {
  claim if old @asking is not none { identical(self, old self) }

  if @asking is not none { return }
  if not @can_hint() { @hint = :unasked }
  if edit @apprentice is some(her) { her.step(edit @shop, seconds) }
  @shop.step(seconds)
}

// Whether it comes from the pointer, or from the keys that stand in for one.
fn Command.is_by_hand(self) -> Bool {
  self is :move(_) | :put_down(_) | :lift | :leave | :by_ruler(_)
}

// Each arm is all that its command does, when she's neither being asked nor laying out.
fn Studio.carry_out(edit self, command: Command) {
  proved require @asking is none and @laying is none
  claim if old @has_work_to_lose() and command is not :new_sheet | :take_back {
    @shop.bench.sheet == old @shop.bench.sheet
  }

  claim old @is_another_choice(command)
    or command is :new_sheet | :take_back
    or @shop.bench.sheet == old @shop.bench.sheet
  claim if command is :take_back { @shop.has_same_work_as(old @shop) }

  match command {
    :move(at) => if @apprentice is none { @shop.move_hand(at) }
    :lift => if @apprentice is none { @shop.lift_hand() }
    :leave => if @apprentice is none { @shop.take_hand_away() }
    :put_down(at) => @put_hand_down(at)
    :by_ruler(move) => @use_ruler(move)
    :choose_pane(pane) => if @is_cutting_pane(pane) { @step_in() } else { @propose(:pane(pane)) }
    :next_pane => @propose(:pane((@shop.pane + 1) % @shop.panel().panes.size))
    :choose_glass(glass) => if not @is_cutting_glass(glass) { @propose(:glass(glass)) }
    :choose_offcut(part) => if @shop.slot_of(part) is not none { @propose(:offcut(part)) }
    :next_window => @propose(:next_window)
    :new_sheet => @choose(:glass(@shop.bench.sheet.glass))
    :move_pattern => if @shop.bench.can_move_pattern() { @pick_pattern_up() }
    :take_back => if @shop.can_take_back() { @take_back() }
    :hint => @give_hint()
    :trade_places => @trade_places()
    :answer(_) | :cancel => {}
  }
}

// ## The cutter

fn Studio.take_cutter(edit self) {
  if @apprentice is not none { @shop.take_hand_away() }
  @apprentice = none
}

// Scoring and pressing leave a hint showing, but anything else that she does puts it away.
fn Studio.step_in(edit self) {
  @take_cutter()
  @hint = :unasked
}

fn Studio.trade_places(edit self) {
  @shop.take_hand_away()
  @apprentice = if @apprentice is none { Apprentice() } else { none }
  (@hint, @shows_ruler) = (:unasked, false)
}

fn Studio.put_hand_down(edit self, at: Vec2) {
  @take_cutter()
  @shows_ruler = false
  @shop.move_hand(at)
  @shop.put_hand_down()
}

fn Studio.use_ruler(edit self, move: Move) {
  @take_cutter()
  @shows_ruler = true
  match move {
    :nudge(nudge) => @ruler.nudge(nudge)
    :score => @shop.perform(:score(Score.along(@ruler.places()), false))
    :press(pressure) => @shop.perform(:press(@ruler.middle, pressure))
  }
}

fn Studio.take_back(edit self) {
  @step_in()
  @shop.take_back()
}

// Whether a drag has hold of the cutter or the pattern.
pub fn Studio.is_dragging(self) -> Bool {
  @shop.hand.grip is not :hovering | :away or @laying?.is_held() == true
}

// ## Choosing other glass

// Whether it chooses an offcut, or a glass, a pane or a window other than the one that's on the
// bench.
spec fn Studio.is_another_choice(self, command: Command) -> Bool {
  match command {
    :choose_glass(glass) => @shop.is_bench_bare() or glass != @shop.bench.sheet.glass
    :choose_pane(pane) => @shop.is_bench_bare() or pane != @shop.pane
    :choose_offcut(part) => @shop.slot_of(part) is not none
    :next_pane | :next_window => true
    else => false
  }
}

fn Studio.is_cutting_pane(self, pane: Int) -> Bool {
  not @shop.is_bench_bare() and pane == @shop.pane
}

fn Studio.is_cutting_glass(self, glass: Glass) -> Bool {
  not @shop.is_bench_bare() and glass == @shop.bench.sheet.glass
}

fn Studio.has_work_to_lose(self) -> Bool { @apprentice is none and @shop.bench.is_half_cut() }

// Asks first if the choice would lose her work.
fn Studio.propose(edit self, choice: Choice) {
  proved require @laying is none

  if @has_work_to_lose() {
    // She can't lift her hand while she's being asked.
    @shop.take_hand_away()
    @asking = Question { choice, fate: fate_after(choice, @shop) }
  } else {
    @choose(choice)
  }
}

// The choice is tried on a copy, so that the question says what will really happen.
fn fate_after(choice: Choice, shop: Workshop) -> Fate {
  var trial = copy shop
  choice.make(edit trial)
  shelved = shop.bench.pieces.count(piece => trial.slot_of(piece.part()) is not none)
  Fate {
    shelved,
    scrapped: shop.bench.pieces.size - shelved,
    pushed_off: shop.shelf.count(offcut => {
      choice != :offcut(offcut.part()) and trial.slot_of(offcut.part()) is none
    }),
  }
}

fn Studio.obey_while_asking(edit self, command: Command) {
  claim if command is not :answer(true) { identical(self, Studio { ..old self, asking: @asking }) }

  :answer(is_yes) = command else return
  if @asking.take() is some(question) and is_yes { @choose(question.choice) }
}

fn Studio.choose(edit self, choice: Choice) {
  @step_in()
  choice.make(edit @shop)
}

// ## Laying out

fn Studio.pick_pattern_up(edit self) {
  proved require @asking is none

  @step_in()
  @shop.take_hand_away()
  (@laying, @shows_ruler) = (Laying(@shop.bench.pose), false)
}

fn guide(edit laying: Laying, command: Command) {
  match command {
    :put_down(at) => laying.grab(at)
    :move(at) => laying.drag_to(at)
    :lift | :leave => laying.let_go()
    :by_ruler(:nudge(nudge)) => laying.nudge(nudge)
    else => {}
  }
}

fn Studio.set_pattern_down(edit self) {
  claim identical(@shop.bench.sheet, old @shop.bench.sheet) and @shop.has_same_work_as(old @shop)
  claim if old @laying is some(laying) {
    @shop.bench.is_half_cut() == (old @shop.bench).is_half_cut_at(laying.pose)
  }

  if @laying.take() is some(laying) { @shop.move_pattern(laying.pose) }
}

// ## Hints

fn Studio.give_hint(edit self) {
  @step_in()
  if not @can_hint() { return }
  if @shop.bench.fit.verdict() == :too_big {
    @hint = hint.for_next_cut(@shop)
  } else if hint.room_for_pattern(@shop.bench) is some(pose) {
    @shop.move_pattern(pose)
  } else {
    @hint = :no_room
  }
}

pub fn Studio.can_hint(self) -> Bool { @shop.bench.can_move_pattern() }
