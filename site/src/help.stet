// How to cut glass, and the keys.
import shading { vec2 }
import widgets/dialog
import widgets/shortcuts
import ./rules/pull { hardest }
import ./shop/ruler { Nudge }
import ./shop/studio { Command }

// Only the ruler's movements repeat while a key is held.
pub fn command_for(edit listener: shortcuts.Listener, key: KeyEvent) -> Command? {
  command = try listener.press(key, all_keys())
  if key.repeat and command is not :by_ruler(:nudge(_)) { none } else { command }
}

fn all_keys() -> List<shortcuts.Command<Command>> {
  presses = List.filled_by(hardest, k => shortcuts.Command {
    id: Command.by_ruler(:press(k + 1)),
    label: "Press",
    keys: "{(k + 1) % 10}",
  })

  listed_keys() + presses
}

fn nudging(keys: shortcuts.Keys, label: Str, nudge: Nudge) -> shortcuts.Command<Command> {
  shortcuts.Command { id: Command.by_ruler(:nudge(nudge)), label, keys }
}

// The help has a sentence about the digits, in place of ten more rows.
fn listed_keys() -> List<shortcuts.Command<Command>> {
  [
    shortcuts.Command { id: Command.hint, label: "Show a hint", keys: "h" },
    shortcuts.Command {
      id: Command.move_pattern,
      label: "Move the pattern, or finish moving it",
      keys: "m",
    },
    shortcuts.Command { id: Command.cancel, label: "Put it back where it was", keys: "escape" },
    shortcuts.Command { id: Command.take_back, label: "Take the last break back", keys: "z" },
    shortcuts.Command { id: Command.new_sheet, label: "Take a new sheet", keys: "n" },
    shortcuts.Command {
      id: Command.trade_places,
      label: "Watch the apprentice, or take over",
      keys: "w",
    },
    shortcuts.Command { id: Command.next_window, label: "Go to the next window", keys: "x" },
    shortcuts.Command { id: Command.next_pane, label: "Go to the next pane", keys: "p" },
    nudging("left", "Slide the ruler left", :slide(vec2(-2, 0))),
    nudging("right", "Slide it right", :slide(vec2(2, 0))),
    nudging("up", "Slide it up", :slide(vec2(0, -2))),
    nudging("down", "Slide it down", :slide(vec2(0, 2))),
    nudging("q", "Turn it counterclockwise", :turn(-2)),
    nudging("e", "Turn it clockwise", :turn(2)),
    nudging("a", "Bend it one way", :bow(1)),
    nudging("d", "Bend it the other way", :bow(-1)),
    shortcuts.Command { id: Command.by_ruler(:score), label: "Score along it", keys: "s" },
  ]
}

pub view Help(on.close) {
  <dialog.Dialog aria-label="How to cut glass" on.close={on.close()}>
    <h2 tabindex="-1" autofocus>"How to cut glass"</h2>
    <ol>
      <li>
        <b>"Score. "</b>
        "Drag along one side of the dashed pattern, and carry on to both edges of the glass. Strokes that carry on from one another count as one score."
      </li>
      <li>
        <b>"Press. "</b>
        "Hold beside the score, and let go. A hard press runs far, but a light tap takes bends better."
      </li>
      <li>
        <b>"Mind the yellow. "</b>
        "There the score bends more than this glass allows, and the crack may run away."
      </li>
      <li>
        <b>"Try again. "</b>
        "Take back, which is the curved arrow on a phone, undoes the latest crack, whether it's running, stalled or finished. If a crack ran away, any that you opened after it are undone along with it, unless you scored or moved the pattern in between. The glass and the pattern are as they were before you pressed, with that score still there, so you can see whether lighter taps would hold it. Scores drawn since are gone. It goes back one step only, and not once the piece fits or other glass is on the bench."
      </li>
      <li>
        <b>"Take bites. "</b>
        "Cut a deep inward curve as several shallow arcs. A near edge on the inside helps the crack to turn. Keep its horns, since little may be missing there."
      </li>
      <li>
        <b>"Lay out. "</b>
        "Move pattern lets you drag the pattern, and turn it by its handle. Stripes show where it lacks glass. Press it again to finish, or Escape to cancel. You then cut the piece that covers most of the pattern, so a spoiled one may be saved, and Hint looks for such a place. The pattern stays put while a crack is open, and once the piece fits."
      </li>
      <li>
        <b>"Glaze. "</b>
        "A piece that's near enough goes into the window. Touch any pane to cut it next, in any glass. Sheets are free."
      </li>
      <li>
        <b>"Use your offcuts. "</b>
        "A piece of 30 cm² or more that leaves the bench goes on the shelf with its scores, and smaller ones go on the heap. The shelf holds eight, and a ninth sends the smallest to the heap. Touch one, or Tab to it, to cut the current pane from it, whatever its glass. You're asked first if the glass on the bench is half-cut. The account at the top is of the whole sheet that it came from, and a piece that's replaced in a window counts as scrap."
      </li>
    </ol>
    <p>
      "With a keyboard, you score along a bendy ruler. A digit presses at its middle, from 1 for the lightest tap to 9 and then 0 for the hardest. While you lay out, the keys that slide and turn the ruler move the pattern."
    </p>
    <shortcuts.Sheet commands={listed_keys()}/>
    <footer><button class="primary" on.click={on.close()}>"Back to the bench"</button></footer>
  </dialog.Dialog>
}
