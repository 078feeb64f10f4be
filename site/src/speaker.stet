// Gets the synthesizer's notes to the loudspeaker on time. It's a port so that tests can listen.
import browser
import random
import ./instruments { Instrument }

// `start` is in seconds on the page's clock, and the note is damped after `seconds`.
pub data Tone {
  instrument: Instrument,
  semitones: Int,
  start: F64,
  seconds: F64,
  volume: F64 = 1.0,
}

pub port Speaker {
  warm_up() within 1s -> ready | unavailable
  play(tone: Tone)

  // Fades out an instrument's tones. Those that haven't begun never do.
  hush(instrument: Instrument)
}

pub fn page_seconds() -> F64 { F64(Clock.monotonic_micros()) / 1_000_000.0 }

pub fn sleep_until(time: F64) {
  await sleep(Duration.from_ms(((time - page_seconds()) * 1000.0).ceil().to_int_clamped(low: 0)))
}

pub data WebSpeaker {}

pub WebSpeaker is Speaker {
  fn warm_up(self) -> Speaker.warm_up {
    context = open_audio() else return :unavailable
    _ = open_mixer(context)
    await context.resume() catch _ { return :unavailable }
    :ready
  }

  fn play(self, tone: Tone) { schedule(tone) }
  fn hush(self, instrument: Instrument) {
    call_off(instrument)
    fade_out(instrument)
  }
}

// Four voices at once, and their echo, stay below full scale.
const master_volume = 0.3
const echo_volume = 0.25
const echo_seconds = 1.4
const damper_seconds = 0.05
const most_drift_seconds = 0.05

// A browser allows sound only after a click or a key press, so these are made for the first tone.
var audio: AudioContext? = none
var mixer: GainNode? = none
var faders = Map<Instrument, GainNode>()
var recordings = Map<(Instrument, Int), AudioBuffer>()
var clock_offset = 0.0

// The tones that may not have begun yet. `start` is on the audio clock.
data Booking { instrument: Instrument, start: F64, source: AudioBufferSourceNode }
var bookings = List<Booking>()

fn open_audio() -> AudioContext? {
  if @audio is none and window.supports("AudioContext") { @audio = AudioContext() }
  @audio
}

fn schedule(tone: Tone) {
  context = open_audio() else return
  if context.state != :running { wake(context) }

  source = AudioBufferSourceNode(context, buffer: recording(context, tone))
  start = audio_time(context, tone.start)
  damper = GainNode(context, gain: tone.volume)
  damper.gain.set_target_at_time(0, start + tone.seconds, damper_seconds)
  source.connect(damper)
  damper.connect(open_fader(context, tone.instrument))
  source.start(start)
  source.stop(start + tone.seconds + 8.0 * damper_seconds)
  forget_begun(context)
  @bookings.push(Booking { instrument: tone.instrument, start, source })
}

fn forget_begun(context: AudioContext) {
  now = context.current_time
  @bookings.retain(booking => booking.start >= now)
}

// A phone suspends a page's sound for a call, or when its screen is locked.
action wake(context: AudioContext) {
  restart if running

  await context.resume()
}

// A fade alone would let a tone that's nearly due be struck.
fn call_off(instrument: Instrument) {
  forget_begun(@audio else return)
  for booking in @bookings {
    if booking.instrument == instrument { booking.source.stop() }
  }

  @bookings.retain(booking => booking.instrument != instrument)
}

// The next tone gets a new fader, so those that are ringing on this one stay silent.
fn fade_out(instrument: Instrument) {
  fader = @faders.swap_remove(instrument) else return
  fader.gain.set_target_at_time(0, fader.context.current_time, damper_seconds)
}

// The audio clock moves in jumps, so comparing it with the page's for every tone would make the
// rhythm uneven. One offset is kept until the two have really drifted apart.
fn audio_time(context: AudioContext, page_time: F64) -> F64 {
  offset = context.current_time - page_seconds()
  if (offset - @clock_offset).abs() > most_drift_seconds { @clock_offset = offset }
  max(page_time + @clock_offset, context.current_time)
}

fn recording(context: AudioContext, tone: Tone) -> AudioBuffer {
  if @recordings.get((tone.instrument, tone.semitones)) is some(made) { return made }
  samples = tone.instrument.samples(tone.semitones, context.sample_rate)
  buffer = AudioBuffer(length: samples.size, sample_rate: context.sample_rate)
  buffer.copy_to_channel(samples, 0)
  @recordings[(tone.instrument, tone.semitones)] = buffer
  buffer
}

fn open_fader(context: AudioContext, instrument: Instrument) -> GainNode {
  if @faders.get(instrument) is some(open) { return open }
  fader = GainNode(context)
  fader.connect(open_mixer(context))
  @faders[instrument] = fader
  fader
}

fn open_mixer(context: AudioContext) -> GainNode {
  if @mixer is some(open) { return open }
  dry = GainNode(context, gain: master_volume)
  room = ConvolverNode(context, buffer: echo(context))
  wet = GainNode(context, gain: echo_volume)
  dry.connect(context.destination)
  dry.connect(room)
  room.connect(wet)
  wet.connect(context.destination)
  @mixer = dry
  dry
}

// Noise that dies away, and differs in each ear, sounds like the echo of a small hall.
fn echo(context: AudioContext) -> AudioBuffer {
  size = (echo_seconds * context.sample_rate).to_int_clamped()
  buffer = AudioBuffer(length: size, number_of_channels: 2, sample_rate: context.sample_rate)
  var noise = random.new(1)
  for channel in 0..2 {
    samples = List.filled_by(
      size,
      index => F32((noise.float() - 0.5) * (1.0 - F64(index) / F64(size)).powi(4)),
    )
    buffer.copy_to_channel(samples, channel)
  }

  buffer
}
