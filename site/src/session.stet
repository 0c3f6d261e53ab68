// Runs the workshop: it passes on what the person does, steps it, and draws it on each frame.
import browser
import gpu
import graphics
import shading { Vec2, vec2 }
import ./advice { Status }
import ./picture/layout { Layout, Row }
import ./picture/scene { Scene }
import ./picture/table
import ./shop/studio { Command, Studio }
import ./shop/workshop { Workshop }
import ./sound

const step_seconds = 1.0 / 60.0

// Places are in pixels from the canvas's top left corner.
pub type Input = move(Vec2) | down(Vec2) | command(Command)

pub var status: Status? = none
pub var shelf_row: Row? = none
pub var has_gpu: Bool? = none
var is_gpu_new = false
var inputs: List<Input> = []

pub fn send(input: Input) { @inputs.push(input) }

// A browser may take its GPU away, as after a long sleep, and then have none for a while.
task find_gpu {
  loop {
    @has_gpu = await gpu.start()
    if @has_gpu == true {
      @is_gpu_new = true
      await gpu.lost()
      @has_gpu = none
    }

    await sleep(2s)
  }
}

// The workshop is kept on the CPU, so that losing the GPU loses no glass.
pub fn play(canvas: HTMLCanvasElement) {
  var studio = Studio(), scene: Scene? = none
  var last_frame = await Window.next_frame(), unspent = step_seconds / 4.0
  loop {
    now = await Window.next_frame()
    (width, height) = Window.size()
    layout = Layout(vec2(F32(max(width, 1)), F32(max(height, 1))))
    (hand_before, news_time_before) = (copy studio.shop.hand.at, copy studio.shop.news_time)
    for input in replace(edit @inputs, []) { studio.obey(command_for(input, studio, layout)) }

    // Steps are all the same length. A hidden tab gets no frames, so the gap is limited.
    unspent = min(unspent + (now - last_frame) / 1000.0, 15.25 * step_seconds)
    last_frame = now
    while unspent >= step_seconds {
      studio.step(F32(step_seconds))
      unspent -= step_seconds
    }

    if studio.asking is none { make_sounds(studio.shop, hand_before, news_time_before) }
    latest = Status(studio)
    if @status != latest { @status = latest }
    if @shelf_row != layout.shelf { @shelf_row = layout.shelf }

    draw(edit scene, canvas, studio, layout)
  }
}

// The scene's buffers go with the GPU that they were on, so a new GPU needs a new scene.
fn draw(edit scene: Scene?, canvas: HTMLCanvasElement, studio: Studio, layout: Layout) {
  if @has_gpu != true { return }
  if replace(edit @is_gpu_new, false) { scene = Scene(studio.shop) }
  graphics.resize_to_display(canvas)
  if edit scene is some(shown) { shown.draw(canvas, studio, layout) }
}

fn make_sounds(shop: Workshop, hand_before: Vec2, news_time_before: F64) {
  if not sound.is_on { return }
  if shop.news_time != news_time_before { sound.announce(shop.news) }
  speed = min(F64((shop.hand.at - hand_before).length()), 1)
  creak = if shop.bench.is_cracking() { 0.15 } else { 0.0 }
  sound.set_hiss(if shop.is_wheel_cutting() { speed } else { creak })
}

fn command_for(input: Input, studio: Studio, layout: Layout) -> Command {
  match input {
    :command(command) => command
    :down(pixel) => {
      pane = studio.shop.panel().pane_at(layout.window.from_screen(pixel))
      if pane is some(number) {
        :choose_pane(number)
      } else {
        :put_down(layout.bench.from_screen(pixel))
      }
    }
    :move(pixel) => {
      has_left = table.distance_off(layout, pixel) > 0 and not studio.is_dragging()
      if has_left { :leave } else { :move(layout.bench.from_screen(pixel)) }
    }
  }
}
