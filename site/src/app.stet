// The page: a canvas that the workshop is drawn on.
import browser
import shading { Vec2, vec2 }
import ./session

view Page() {
  <main>
    <Canvas/>
    if session.has_gpu == false { <p class="no-gpu" role="alert">"This page needs WebGPU."</p> }
  </main>
}

view Canvas() {
  // Only the pointer that went down first is followed, so a second finger can't jog the cutter.
  var holder: Int? = none

  <canvas
    role="img"
    aria-label="A sheet of colored glass on a light box, beside a sunlit window. Drag to score the glass, and press beside the score to break it."
    on.mount={await session.play(element)}
    on.pointerdown={
      if @holder is not none or event.button != 0 { return }
      @holder = event.id
      session.send(:down(pixel_of(event)))
    }
    on.pointermove={if (@holder else event.id) == event.id { session.send(:move(pixel_of(event))) }}
    on.pointerup={
      if @holder != event.id { return }
      @holder = none
      session.send(:up)
    }
    on.pointercancel={
      if @holder != event.id { return }
      @holder = none
      session.send(:leave)
    }
    on.pointerleave={if @holder is none { session.send(:leave) }}
  ></canvas>
}

fn pixel_of(event: PointerEvent) -> Vec2 { vec2(F32(event.x), F32(event.y)) }
