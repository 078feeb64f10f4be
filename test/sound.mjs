#!/usr/bin/env node
// Listens to the built page. The tests in player.tests stop at the Speaker port, and these go on to
// the samples that Web Audio renders.
import assert from "node:assert/strict"
import { readFile } from "node:fs/promises"
import { after, test } from "node:test"
import { openSite } from "./support/chromium.mjs"

const recorder = await readFile(new URL("support/recorder.js", import.meta.url), "utf8")
const site = await openSite(process.env.SITE, recorder)
after(() => site.close())

const piece = "3x5-13035303.major.200"
const melody = ["C", "E", "rest", "E", "G", "E", "rest", "E"]
const tickSeconds = 0.3
const copies = [
  { name: "Chimes", pace: 1, lowestHertz: 523.25 },
  { name: "Harp", pace: 3, lowestHertz: 261.63 },
  { name: "Reed", pace: 5, lowestHertz: 261.63 },
  { name: "Bass", pace: 15, lowestHertz: 130.81 },
]
const [chimes, harp, reed, bass] = copies
const letters = ["C", "D♭", "D", "E♭", "E", "F", "G♭", "G", "A♭", "A", "B♭", "B"]

// A note peaks above this, and the echo that's left in a rest stays below it.
const audible = 0.03

class Sound {
  constructor(samples, rate) { Object.assign(this, { samples, rate }) }

  part(from, seconds = Infinity) {
    const samples = this.samples.subarray(from * this.rate, (from + seconds) * this.rate)
    assert(samples.length > 0, `the recording ends before ${from} s`)
    return new Sound(samples, this.rate)
  }

  peak() { return this.samples.reduce((most, sample) => Math.max(most, Math.abs(sample)), 0) }

  // When the first note begins, in seconds.
  onset() {
    const index = this.samples.findIndex(sample => Math.abs(sample) > audible)
    assert(index >= 0, "there's nothing to hear")
    return index / this.rate
  }

  strength(hertz) {
    let sine = 0, cosine = 0
    this.samples.forEach((sample, index) => {
      const angle = 2 * Math.PI * hertz * index / this.rate
      sine += sample * Math.sin(angle)
      cosine += sample * Math.cos(angle)
    })

    return 2 * Math.hypot(sine, cosine) / this.samples.length
  }

  // The strongest pitch in the copy's own octave, a little after `start`.
  noteAt(start, copy) {
    const held = this.part(start + 0.1, 0.15)
    const strengths = letters.map((_, index) => held.strength(copy.lowestHertz * 2 ** (index / 12)))
    const strongest = Math.max(...strengths)
    return strongest > audible ? letters[strengths.indexOf(strongest)] : "rest"
  }
}

// Opens a piece, takes the steps, and returns what each ear heard, and the times in seconds at which
// each note began and each click was made.
async function perform(code, steps) {
  await site.visit(`/?tune=${code}`)
  const { rate, ears, starts, clicks } = await site.evaluate(`record(${JSON.stringify(steps)})`)
  const bytes = ears.map(base64 => new Uint8Array(Buffer.from(base64, "base64")))
  const [left, right] = bytes.map(({ buffer }) => new Sound(new Float32Array(buffer), rate))
  return { left, right, starts, clicks }
}

async function record(code, steps) {
  const { left, right } = await perform(code, steps)
  return [left, right]
}

function playOnly(...wanted) {
  const muted = copies.filter(copy => !wanted.includes(copy))
  return [...muted.map(copy => ({ click: copy.name })), { click: "Play" }]
}

for (const copy of copies) {
  test(`${copy.name}: both ears hear the whole tune at 1/${copy.pace} speed`, async () => {
    const seconds = copy.pace * tickSeconds
    const ears = await record(piece, [...playOnly(copy), { wait: melody.length * seconds + 0.2 }])
    for (const ear of ears) {
      const heard = melody.map((_, step) => ear.noteAt(ear.onset() + step * seconds, copy))
      assert.deepEqual(heard, melody)
    }
  })
}

test("the rhythm is even, though the audio clock moves in jumps", async () => {
  const [sound] = await record("3x5-1010.major.200", [...playOnly(chimes), { wait: 5 }])
  for (let tick = 2; tick < 16; tick += 2) {
    const lateness = sound.part(tick * tickSeconds).onset() - sound.onset()
    assert(Math.abs(lateness) < 0.002, `tick ${tick} is ${lateness} s late`)
  }
})

test("after a stall the tune goes on from where it was, and doesn't rush", async () => {
  const steps = [...playOnly(chimes), { wait: 0.8 }, { wait: 1.5, isStalled: true }, { wait: 2 }]
  const [sound] = await record(piece, steps)
  const later = sound.part(2)
  const heard = [0, 1, 2, 3].map(tick => later.noteAt(later.onset() + tick * tickSeconds, chimes))
  assert.deepEqual(heard, melody.slice(3, 7))
})

// The Alberti bass at 40 steps, where step 1 is given a D after it has been played.
const alberti = "3x5-15351535.major.360"
const playAndEdit = [
  { css: "#length-40" }, ...playOnly(chimes), { wait: 0.55 }, { css: "#step-1 .note-2" },
]

function assertInTime(starts, count) {
  assert.equal(starts.length, count)
  starts.forEach((start, tick) => {
    const lateness = start - starts[0] - tick / 6
    assert(Math.abs(lateness) < 0.001, `tick ${tick} is ${lateness} s late`)
  })
}

test("an edit that holds the page up for 0.7 s doesn't make the tune stumble", async () => {
  const steps = [...playAndEdit, { wait: 0.7, isStalled: true }, { wait: 6.1 }]
  const { left, starts } = await perform(alberti, steps)
  assertInTime(starts, 44)
  const heard = [1, 41].map(tick => left.part(0, starts[tick] + 1 / 6).noteAt(starts[tick], chimes))
  assert.deepEqual(heard, ["G", "D"])
})

test("the tune keeps time while the pointer, on its way to an edit, delays the timers", async () => {
  const [cell, drawing] = ["#step-1 .note-2", { wait: 0.14, isStalled: true }]
  const events = ["pointermove", "pointerdown", "pointerup"]
  const way = events.flatMap(pointer => [drawing, { pointer, css: cell }])
  const edit = [{ wait: 0.5 }, ...way, drawing, { css: cell }, { wait: 0.7, isStalled: true }]

  // Each round falls at another part of a step.
  const rounds = Array(6).fill([...edit, { click: "Undo" }, { wait: 1.1 }])
  const { starts } = await perform(alberti, [...playOnly(chimes), ...rounds.flat()])
  assertInTime(starts, 103)
})

test("after an edit and a longer stall, the tune still goes on from where it was", async () => {
  const steps = [...playAndEdit, { wait: 2, isStalled: true }, { wait: 1 }]
  const { left, starts } = await perform(alberti, steps)
  assertInTime(starts.slice(0, 9), 9)
  assertInTime(starts.slice(10, 14), 4)
  const heard = starts.slice(9, 13).map(start => left.part(0, start + 1 / 6).noteAt(start, chimes))
  assert.deepEqual(heard, ["D", "E", "D", "C"])
})

for (const [when, again] of [
  ["straight away", [{ wait: 0.1 }, { click: "Stop" }, { click: "Play" }]],
  ["in the same instant", [{ wait: 0.3 }, { click: "Stop", times: 2 }]],
]) {
  test(`after an edit and Stop, Play ${when} starts afresh, with nothing left over`, async () => {
    const { left, starts, clicks } = await perform(alberti, [...playAndEdit, ...again, { wait: 1.4 }])
    const later = starts.filter(start => start >= clicks.at(-1))
    assertInTime(later, 8)
    assert(later[0] - clicks.at(-1) < 0.2)
    const heard = later.slice(0, 2).map(start => left.part(0, start + 1 / 6).noteAt(start, chimes))
    assert.deepEqual(heard, ["C", "D"])
  })
}

test("muting a copy cuts off its note, and leaves the others playing", async () => {
  const steps = [...playOnly(reed, bass), { wait: 0.6 }, { click: "Bass" }, { wait: 1 }]
  const [sound] = await record(piece, steps)
  assert.deepEqual([sound.noteAt(0.2, bass), sound.noteAt(1, bass)], ["C", "rest"])
  assert.equal(sound.noteAt(1, reed), "C")
})

test("Stop leaves silence, and Play is heard again after it", async () => {
  const play = [{ click: "Play" }, { wait: 0.5 }]
  const [sound] = await record(piece, [...play, { click: "Stop" }, { wait: 2 }, ...play])
  assert(sound.part(2, 0.5).peak() < 0.0001)
  for (const copy of copies) assert.equal(sound.noteAt(2.65, copy), "C")
})

test("a note that's due just after Stop isn't struck", async () => {
  // Step 1, an E, is due at 0.45 s.
  const steps = [...playOnly(chimes), { wait: 0.44 }, { click: "Stop" }, { wait: 1 }]
  const [sound] = await record(piece, steps)
  const strength = sound.part(0.45, 0.05).strength(chimes.lowestHertz * 2 ** (4 / 12))
  assert(strength < 0.01, `the E has a strength of ${strength}`)
})

for (const [opening, start, end] of [[[], "Play", "Stop"], [playOnly(), "Chimes", "Chimes"]]) {
  test(`no note begins after a click on ${end} has silenced it, whenever that comes`, async () => {
    const rounds = Array.from({ length: 20 }, (_, round) => [
      { click: start }, { wait: 0.3 + round * 0.007 }, { click: end }, { wait: 1 },
    ])
    const { starts, clicks } = await perform("3x5-1535.major.600", [...opening, ...rounds.flat()])
    for (const time of clicks.slice(opening.length).filter((_, index) => index % 2 === 1)) {
      // The last note began within a step, and one jump of the audio clock.
      assert(starts.some(other => time - 0.122 < other && other < time), "nothing was playing")
      assert.deepEqual(starts.filter(other => time <= other && other < time + 1), [])
    }
  })
}

test("a note that's written is heard, even before Play has been pressed", async () => {
  const [sound] = await record(piece, [{ css: "#step-0 .note-6" }, { wait: 0.5 }])
  assert.equal(sound.noteAt(0, harp), "A")
})

test("the sound comes back after the device has suspended it", async () => {
  const steps = [...playOnly(chimes), { wait: 1 }, { suspend: true }, { wait: 3 }]
  const [sound] = await record(piece, steps)
  assert(sound.part(3).peak() > audible)
})

for (const button of ["Play", "Keep falling"]) {
  test(`${button}: four copies of one repeated note don't clip`, async () => {
    for (const ear of await record("2x3-3333.major.600", [{ click: button }, { wait: 5 }])) {
      assert(0.3 < ear.peak() && ear.peak() < 1, `the peak is ${ear.peak()}`)
    }
  })
}

test("a note that's written over and over, as a held key does, doesn't clip", async () => {
  const steps = Array(30).fill([{ css: "#step-0 .note-4" }, { wait: 0.04 }]).flat()
  for (const ear of await record("3-1232.major.280", steps)) {
    assert(audible < ear.peak() && ear.peak() < 1, `the peak is ${ear.peak()}`)
  }
})

test("at any rate that a key repeats, every note stays below full scale", async () => {
  const gaps = Array.from({ length: 30 }, (_, index) => (20 + index) / 1000)
  for (const [degree, semitones] of [0, 2, 4, 5, 7, 9, 11, 12].entries()) {
    // The worst gap is a whole number of the note's cycles, since each repeat then adds to the last.
    const hertz = harp.lowestHertz * 2 ** (semitones / 12)
    const agreement = gap => Math.cos(2 * Math.PI * hertz * gap)
    const wait = gaps.reduce((worst, gap) => agreement(gap) > agreement(worst) ? gap : worst)
    const steps = Array(40).fill([{ css: `#step-0 .note-${degree + 1}` }, { wait }]).flat()
    for (const ear of await record("3-1232.major.100", steps)) {
      assert(audible < ear.peak() && ear.peak() < 0.9, `the peak is ${ear.peak()} at ${hertz} Hz`)
    }
  }
})
