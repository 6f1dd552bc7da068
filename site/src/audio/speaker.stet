// Runs the synthesizer on the browser's audio thread, and plays it through a box and a small room.
import browser
import random
import sound
import widgets/toasts
import ./synth { Command, Synth }

const room_seconds = 1.4

// Tests put a fake here, to hear what the page plays.
pub port Speaker {
  send(command: Command)
}

pub data WebSpeaker {}

pub WebSpeaker is Speaker {
  fn send(self, command: Command) { enqueue(command) }
}

// A browser allows sound only after a click or a key press, so this is made for the first pluck.
var audio: AudioContext? = none
var is_unavailable = false
var is_connected = false
var waiting: List<Command> = []

// The first pluck has to wait for the synthesizer to load.
pub live is_starting = @audio is not none and not @is_connected and not @is_unavailable

fn enqueue(command: Command) {
  if @audio is none and command is :pluck(_) and window.supports("AudioContext") {
    @audio = AudioContext()
  }

  if @is_unavailable { return }
  context = @audio else return
  wake(context)
  @waiting.push(command)
}

action wake(context: AudioContext) {
  restart if running

  if context.state == :running { return }

  // If the browser isn't ready to allow sound, the next pluck asks again.
  await context.resume() catch _ {}
}

task deliver {
  run while @audio is not none

  context = @audio else return

  // A phone allows sound only as a finger lifts, and most plucks come before that.
  document.on_pointerup(_ => wake(context))
  document.on_click(_ => wake(context))

  rate = context.sample_rate
  var (node, synth) = await sound.keep(context, () => Synth(rate), Synth.fill, channels: 2) else {
    @is_unavailable = true
    toasts.show("The sound couldn't start. It needs a page that's served over https.", kind: :error)
    return
  }

  connect_output(context, node)
  @is_connected = true
  loop {
    await until not @waiting.is_empty()
    commands = replace(edit @waiting, [])
    await synth.run((edit it) => for command in commands { it.obey(command) })
  }
}

fn connect_output(context: AudioContext, strings: AudioNode) {
  box = BiquadFilterNode(context, type: :peaking, frequency: 240, q: 1.2, gain: 3)
  room = ConvolverNode(context, buffer: room_echo(context))
  room_volume = GainNode(context, gain: 0.3)
  limiter = DynamicsCompressorNode(context, threshold: -10, knee: 8, ratio: 12)
  strings.connect(box)
  box.connect(limiter)
  box.connect(room)
  room.connect(room_volume)
  room_volume.connect(limiter)
  limiter.connect(context.destination)
}

// Fading noise sounds much like the echo of a room.
fn room_echo(context: AudioContext) -> AudioBuffer {
  length = (context.sample_rate * room_seconds).to_int_clamped(1, 1_000_000)
  echo = AudioBuffer(length: length, number_of_channels: 2, sample_rate: context.sample_rate)
  var rng = random.new(1)
  for channel in 0..2 {
    samples =
      List.filled_by(length, i => F32((rng.float() - 0.5) * (-7.0 * F64(i) / F64(length)).exp()))
    echo.copy_to_channel(Float32Array(samples), channel)
  }

  echo
}
