// The sounds of the workshop: the hiss of the wheel, the tick of a crack, and the ring of glass.
import browser
import shading
import ./shop/workshop { News }

// `pitch` is in hertz. It begins after `delay` seconds, and dies away over `length`.
data Note { pitch: F64, loudness: F64, length: F64, delay: F64 = 0 }

// `hiss` sets the volume of some noise that never stops.
data Speaker { context: AudioContext, hiss: GainNode }

pub var is_on = false
var speaker: Speaker? = none

// A browser allows sound only after a click, so the speaker is made by the first one.
pub fn toggle() {
  @is_on = not @is_on
  if @speaker is none and window.supports("AudioContext") { @speaker = Speaker.new() }
  set_hiss(0)
}

fn Speaker.new() -> Speaker {
  context = AudioContext()
  noise = context.create_buffer(1, 44_100, 44_100)
  noise.copy_to_channel(List.filled_by(44_100, k => shading.random(k) * 2 - 1), 0)
  source = AudioBufferSourceNode(context, buffer: noise, loop_value: true)
  filter = BiquadFilterNode(context, type: :bandpass, frequency: 5200)
  hiss = GainNode(context, gain: 0)
  source.connect(filter)
  filter.connect(hiss)
  hiss.connect(context.destination)
  source.start()
  Speaker { context, hiss }
}

// The level runs from 0 to 1. It fades unless it's set again, so a hidden tab falls silent.
pub fn set_hiss(level: F64) {
  Speaker { context, hiss } = @speaker else return
  hiss.gain.cancel_scheduled_values(context.current_time)
  hiss.gain.set_target_at_time(if @is_on { level * 0.07 } else { 0 }, context.current_time, 0.03)
  hiss.gain.set_target_at_time(0, context.current_time + 0.2, 0.03)
}

pub fn announce(news: News) {
  if not @is_on { return }
  context = @speaker?.context else return
  for note in notes_for(news) {
    start = context.current_time + note.delay
    (tone, volume) = (OscillatorNode(context, frequency: note.pitch), GainNode(context))
    volume.gain.set_value_at_time(note.loudness, start)
    volume.gain.exponential_ramp_to_value_at_time(0.0001, start + note.length)
    tone.connect(volume)
    volume.connect(context.destination)
    tone.start(start)
    tone.stop(start + note.length)
  }
}

fn notes_for(news: News) -> List<Note> {
  match news {
    :cracking => clink(3100, 0.06)
    :ended(:broke(:followed, _)) => clink(1760, 0.5)
    :ended(:broke(_, _)) => clink(930, 0.2) + clink(1010, 0.25)
    :glazed(_) =>
      clink(1047, 1.6, delay: 1.2) + clink(1319, 1.6, delay: 1.35) + clink(1568, 2.2, delay: 1.5)
    else => []
  }
}

// A plate of glass has overtones that aren't in tune with its lowest note.
fn clink(pitch: F64, length: F64, delay: F64 = 0) -> List<Note> {
  [
    Note { pitch, loudness: 0.09, length, delay },
    Note { pitch: pitch * 2.76, loudness: 0.04, length: length / 2, delay },
    Note { pitch: pitch * 5.4, loudness: 0.015, length: length / 4, delay },
  ]
}
