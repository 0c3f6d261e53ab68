// How to cut glass, and the keys.
import widgets/dialog
import widgets/shortcuts
import ./shop/studio { Command }

pub fn keys() -> List<shortcuts.Command<Command>> {
  [
    shortcuts.Command { id: Command.hint, label: "Show a hint", keys: "h" },
    shortcuts.Command { id: Command.new_sheet, label: "Take a new sheet", keys: "n" },
    shortcuts.Command {
      id: Command.trade_places,
      label: "Watch the apprentice, or take over",
      keys: "w",
    },
    shortcuts.Command { id: Command.next_window, label: "Go to the next window", keys: "x" },
  ]
}

pub view Help(on.close) {
  <dialog.Dialog aria-label="How to cut glass" on.close={on.close()}>
    <h2 tabindex="-1" autofocus>"How to cut glass"</h2>
    <ol>
      <li>
        <b>"Score. "</b>
        "Drag along one side of the dashed pattern, and carry on to both edges of the glass."
      </li>
      <li>
        <b>"Press. "</b>
        "Hold beside the score, and let go. A hard press runs far, but a light tap takes bends better."
      </li>
      <li>
        <b>"Mind the yellow. "</b>
        "There the score bends more than this glass allows, and the crack may run away."
      </li>
      <li>
        <b>"Take bites. "</b>
        "Cut a deep inward curve as several shallow arcs. A near edge on the inside helps the crack to turn."
      </li>
      <li>
        <b>"Glaze. "</b>
        "A piece that's near enough goes into the window. Touch any pane to cut it next, in any glass. Sheets are free."
      </li>
    </ol>
    <shortcuts.Sheet commands={keys()}/>
    <footer><button class="primary" on.click={on.close()}>"Back to the bench"</button></footer>
  </dialog.Dialog>
}
