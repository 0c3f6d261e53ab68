// The words and the buttons that lie over the picture.
import icons { Icon }
import widgets/dialog
import ./advice { Shelved, Status }
import ./picture/layout { Row }
import ./rules/glass { Glass }
import ./rules/sheet
import ./session
import ./sound

pub view Ledger(status: Status) {
  tally = status.tally

  // On turning to a window that was already full, there's no sheet to account for.
  if status.is_bench_bare and tally.window == 0 { return }

  on_shelf = if tally.shelf > 0 { " + {tally.shelf} on the shelf" } else { "" }
  in_window = if tally.window > 0 { " + {tally.window} in the window" } else { "" }

  <p class="ledger">
    "Sheet {status.sheet_number}: {tally.bench} on the bench{on_shelf} + {tally.scrap} in scraps{in_window} = {sheet.square_centimeters} cm²"
  </p>
}

pub view Words(status: Status) {
  <div class="words">
    <p class="headline" role="status">{status.advice.headline}</p>
    if status.is_cracking {
      <p class="tip key">
        "It weighs "
        <b class="groove">"the groove"</b>
        " against "
        <b class="straight">"going straight"</b>
        " and " <b class="edge">"a near edge"</b> "."
      </p>
    } else {
      <p class="tip">{status.advice.tip}</p>
    }
  </div>
}

pub view Rack(chosen: Glass) {
  <div class="rack" role="group" aria-label="Glass">
    for glass in Glass.all {
      <button
        class="plain swatch swatch-{glass.name}"
        aria-label={glass.title}
        aria-pressed={glass == chosen}
        data-tip="{glass.title}: safe on curves down to a radius of {glass.safe_radius()} mm"
        on.click={session.send(:command(:choose_glass(glass)))}
      ></button>
    }
  </div>
}

// The picture shows the offcuts, and these lie over them.
pub view Shelf(offcuts: [Shelved], row: Row) {
  <div
    class="shelf"
    role="group"
    aria-label="Shelf"
    tabindex="-1"
    style.left="{row.top_left.x}px"
    style.top="{row.top_left.y}px"
  >
    for offcut in offcuts {
      <button
        class="plain offcut"
        aria-label="{offcut.glass.title} offcut of {offcut.area} cm², from sheet {offcut.part.sheet}"
        data-tip="{offcut.glass.title}, from sheet {offcut.part.sheet}"
        style.width="{row.slot_size.x}px"
        style.height="{row.slot_size.y}px"
        on.click={session.send(:command(:choose_offcut(offcut.part)))}
      >
        <span>"{offcut.area}"</span>
      </button>
    }
  </div>
}

pub view Buttons(status: Status) {
  <button class="small" disabled={not status.can_hint} on.click={session.send(:command(:hint))}>
    <Icon name={icons.lightbulb}/>"Hint"
  </button>
  <button
    class="small"
    class.primary={status.is_laying_out}
    aria-label="Move pattern"
    aria-pressed={status.is_laying_out}
    disabled={not status.can_move_pattern}
    on.click={session.send(:command(:move_pattern))}
  >
    <Icon name={icons.move}/><span>"Move" <span class="spare">" pattern"</span></span>
  </button>
  <button
    class="small take-back"
    aria-label="Take back"
    disabled={not status.can_take_back}
    on.click={session.send(:command(:take_back))}
  >
    <Icon name={icons.undo_2}/><span class="spare">"Take back"</span>
  </button>
  <button
    class="small"
    class.primary={status.is_spoiled and not status.is_watching and not status.is_laying_out}
    on.click={session.send(:command(:new_sheet))}
  >
    <Icon name={icons.layers}/>"New sheet"
  </button>
  <button
    class="small trade"
    class.primary={status.is_watching}
    on.click={session.send(:command(:trade_places))}
  >
    if status.is_watching {
      <Icon name={icons.hand}/>"Let me try"
    } else {
      <Icon name={icons.eye}/>"Watch"
    }
  </button>
}

pub view Question(warning: Str) {
  fn answer(is_yes: Bool) { session.send(:command(:answer(is_yes))) }

  <dialog.AlertDialog aria-label="Put this glass away?" on.close={answer(false)}>
    <h2>"Put this glass away?"</h2>
    <p>{warning}</p>
    <footer>
      <button autofocus on.click={answer(false)}>"Keep cutting"</button>
      <button class="danger" on.click={answer(true)}>"Put it away"</button>
    </footer>
  </dialog.AlertDialog>
}

pub view SoundButton() {
  <button
    class="small icon"
    aria-label="Sound"
    aria-pressed={sound.is_on}
    data-tip="Sound"
    on.click={sound.toggle()}
  >
    <Icon name={if sound.is_on { icons.volume_2 } else { icons.volume_x }}/>
  </button>
}

pub view Caption(status: Status) {
  <div class="caption">
    <p>
      <b>{status.window_title}</b> " "
      <span>"{status.glazed_count} of {status.pane_count} panes"</span>
    </p>
    <button
      class="small icon"
      class.primary={status.is_bench_bare}
      aria-label="Next window"
      data-tip="Next window"
      on.click={session.send(:command(:next_window))}
    >
      <Icon name={icons.chevron_right}/>
    </button>
  </div>
}
