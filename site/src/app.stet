// The page: a canvas that the workshop is drawn on, with words and buttons over it.
import browser
import icons { Icon }
import shading { Vec2, vec2 }
import widgets/shortcuts
import widgets/tooltips
import ./controls
import ./help
import ./session

view Page() {
  var listener = shortcuts.Listener()
  var shows_help = false

  <main
    class="dark"
    on.keydown={
      if help.command_for(edit @listener, event) is some(command) {
        session.send(:command(command))
      }
    }
  >
    <Canvas/>
    <header class="masthead">
      <h1>"The Glass Cutter's Score"</h1>
      if session.status is some(status) { <controls.Ledger status={status}/> }
    </header>
    if session.status is some(status) {
      <div class="desk">
        <controls.Words status={status}/>
        <div class="tray">
          <controls.Rack chosen={status.glass}/>
          <div class="buttons">
            <controls.Buttons status={status}/>
            <controls.SoundButton/>
            <button
              class="small icon"
              aria-label="Help"
              data-tip="Help"
              on.click={@shows_help = true}
            >
              <Icon name={icons.circle_question_mark}/>
            </button>
          </div>
        </div>
      </div>
      if session.shelf_row is some(row) { <controls.Shelf offcuts={status.shelf} row={row}/> }
      <controls.Caption status={status}/>
      if status.question is some(warning) { <controls.Question warning={warning}/> }
    }
    if session.has_gpu == false { <p class="no-gpu" role="alert">"This page needs WebGPU."</p> }
    if @shows_help { <help.Help on.close={@shows_help = false}/> }
    <tooltips.Tooltips/>
  </main>
}

view Canvas() {
  // Only the pointer that went down first is followed, so a second finger can't jog the cutter.
  var holder: Int? = none

  <canvas
    class.laying={session.status?.is_laying_out == true}
    role="img"
    aria-label="A sheet of colored glass on a light box, beside a sunlit window. Drag to score the glass, and press beside the score to break it."
    on.mount={await session.play(element)}
    on.pointerdown={
      if @holder is not none or event.button != 0 { return }
      @holder = event.id
      session.send(:down(pixel_of(event)))
    }
    on.pointermove={if (@holder else event.id) == event.id { session.send(:move(pixel_of(event))) }}
    on.pointerup={
      if @holder != event.id { return }
      @holder = none
      session.send(:command(:lift))
    }
    // A lifted finger would click whatever has opened under it since, such as the question.
    on.touchend={event.prevent_default()}
    on.pointercancel={
      if @holder != event.id { return }
      @holder = none
      session.send(:command(:leave))
    }
    on.pointerleave={if @holder is none { session.send(:command(:leave)) }}
  ></canvas>
}

fn pixel_of(event: PointerEvent) -> Vec2 { vec2(F32(event.x), F32(event.y)) }
