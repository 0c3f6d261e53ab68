// Who has the cutter. The apprentice works until the visitor touches anything, and takes over
// again when she's asked to.
//
// The page makes and changes the workshop only through a Studio, whose three ways in all say
// `uses nothing`. That covers everything that they call, from turning a drag into a score to
// dividing a piece, so no clock or dice can have a say in how the glass breaks.
import shading { Vec2 }
import ../rules/glass { Glass }
import ../rules/pull { Pressure }
import ../rules/score { Score }
import ./apprentice { Apprentice }
import ./plan { Plan }
import ./ruler { Nudge, Ruler }
import ./workshop { Workshop }

// Places are in millimeters on the bench.
pub type Command =
  | move(Vec2)
  | put_down(Vec2)
  | lift
  | leave
  | by_ruler(Move)
  | choose_pane(Int)
  | next_pane
  | choose_glass(Glass)
  | new_sheet
  | next_window
  | hint
  | trade_places

// What the keys do in place of a pointer. A press is at the ruler's middle.
pub type Move = nudge(Nudge) | score | press(Pressure)

pub type Hint = unasked | offered(Plan) | no_way

pub type Studio {
  pub readonly shop: Workshop,
  pub readonly apprentice: Apprentice?,
  pub readonly hint: Hint = :unasked,
  pub readonly hint_time: F64 = 0,
  pub readonly ruler: Ruler = Ruler {},
  pub readonly shows_ruler: Bool = false,
}

pub fn Studio.new() -> Studio uses nothing { Studio { shop: Workshop(), apprentice: Apprentice() } }

pub fn Studio.obey(edit self, command: Command) uses nothing {
  // Her half-cut sheet stays on the bench, whatever she touches, unless she says that it's to go.
  claim if old (@apprentice is none and @shop.bench.is_half_cut()) and command is not :new_sheet {
    @shop.bench.sheet == old @shop.bench.sheet
  }

  is_watching = @apprentice is not none
  if is_watching and command is :move(_) | :lift | :leave { return }
  if is_watching { @shop.take_hand_away() }
  @apprentice = none
  if command is not :move(_) | :put_down(_) | :lift | :leave | :by_ruler(_) { @hint = :unasked }
  if command is :put_down(_) | :trade_places { @shows_ruler = false }

  match command {
    :move(at) => @shop.move_hand(at)
    :put_down(at) => {
      @shop.move_hand(at)
      @shop.put_hand_down()
    }
    :lift => @shop.lift_hand()
    :leave => @shop.take_hand_away()
    :by_ruler(move) => @use_ruler(move)
    :choose_pane(pane) => if pane != @shop.pane or @shop.is_bench_bare() { @shop.choose_pane(pane) }
    :next_pane => @shop.choose_pane((@shop.pane + 1) % @shop.panel().panes.size)
    :choose_glass(glass) => @shop.take_sheet(glass)
    :new_sheet => @shop.take_sheet(@shop.bench.sheet.glass)
    :next_window => @shop.next_window()
    :hint => if @can_hint() {
      @hint_time = @shop.time
      @hint = plan.best(@shop.bench).map(cut => Hint.offered(cut)) else :no_way
    }
    :trade_places => if not is_watching {
      @shop.take_hand_away()
      @apprentice = Apprentice()
    }
  }
}

fn Studio.use_ruler(edit self, move: Move) {
  @shows_ruler = true
  match move {
    :nudge(nudge) => @ruler.nudge(nudge)
    :score => @shop.perform(:score(Score.along(@ruler.places()), false))
    :press(pressure) => @shop.perform(:press(@ruler.middle, pressure))
  }
}

pub fn Studio.can_hint(self) -> Bool {
  bench = @shop.bench
  not @shop.is_bench_bare() and bench.breaking is none and bench.fit.verdict() == :too_big
}

pub fn Studio.step(edit self, seconds: F32) uses nothing {
  if not @can_hint() { @hint = :unasked }
  if edit @apprentice is some(her) { her.step(edit @shop, seconds) }
  @shop.step(seconds)
}
