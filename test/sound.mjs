#!/usr/bin/env node
// Listens to the built page. The tests in site/src stop at the Speaker port, and these go on to
// the samples that Web Audio renders.
import assert from "node:assert/strict"
import { test } from "node:test"
import {
  audible, bass, chimes, copies, harp, listen, melody, piece, playOnly, reed, tickSeconds,
} from "./support/listening.mjs"

for (const copy of copies) {
  test(`${copy.name}: both ears hear the whole tune at 1/${copy.pace} speed`, async () => {
    const seconds = copy.pace * tickSeconds
    const { ears } = await listen(piece, [...playOnly(copy), { wait: melody.length * seconds + 0.2 }])
    for (const ear of ears) {
      const heard = melody.map((_, step) => ear.noteAt(ear.onset() + step * seconds, copy))
      assert.deepEqual(heard, melody)
    }
  })
}

test("muting a copy cuts off its note, and leaves the others playing", async () => {
  const steps = [...playOnly(reed, bass), { wait: 0.6 }, { click: "Bass" }, { wait: 1 }]
  const { sound } = await listen(piece, steps)
  assert.deepEqual([sound.noteAt(0.2, bass), sound.noteAt(1, bass)], ["C", "rest"])
  assert.equal(sound.noteAt(1, reed), "C")
})

test("Stop leaves silence, and Play is heard again after it", async () => {
  const play = [{ click: "Play" }, { wait: 0.5 }]
  const { sound } = await listen(piece, [...play, { click: "Stop" }, { wait: 2 }, ...play])
  assert(sound.part(2, 0.5).peak() < 0.0001)
  for (const copy of copies) assert.equal(sound.noteAt(2.65, copy), "C")
})

test("a note that's written is heard, even before Play has been pressed", async () => {
  const { sound } = await listen(piece, [{ css: "#step-0 .note-6" }, { wait: 0.5 }])
  assert.equal(sound.noteAt(0, harp), "A")
})

test("the sound comes back after the device has suspended it", async () => {
  const steps = [...playOnly(chimes), { wait: 1 }, { suspend: true }, { wait: 3 }]
  const { sound } = await listen(piece, steps)
  assert(sound.part(3).peak() > audible)
})

for (const button of ["Play", "Keep falling"]) {
  test(`${button}: four copies of one repeated note don't clip`, async () => {
    const { ears } = await listen("2x3-3333.major.600", [{ click: button }, { wait: 5 }])
    for (const ear of ears) {
      assert(0.3 < ear.peak() && ear.peak() < 1, `the peak is ${ear.peak()}`)
    }
  })
}

test("a note that's written over and over, as a held key does, doesn't clip", async () => {
  const steps = Array(30).fill([{ css: "#step-0 .note-4" }, { wait: 0.04 }]).flat()
  const { ears } = await listen("3-1232.major.280", steps)
  for (const ear of ears) {
    assert(audible < ear.peak() && ear.peak() < 1, `the peak is ${ear.peak()}`)
  }
})

test("at any rate that a key repeats, every note stays below full scale", async () => {
  const gaps = Array.from({ length: 30 }, (_, index) => (20 + index) / 1000)
  for (const [degree, semitones] of [0, 2, 4, 5, 7, 9, 11, 12].entries()) {
    // The worst gap is a whole number of the note's cycles, since each repeat then adds to the last.
    const hertz = harp.lowestHertz * 2 ** (semitones / 12)
    const agreement = gap => Math.cos(2 * Math.PI * hertz * gap)
    const wait = gaps.reduce((worst, gap) => agreement(gap) > agreement(worst) ? gap : worst)
    const steps = Array(40).fill([{ css: `#step-0 .note-${degree + 1}` }, { wait }]).flat()
    const { ears } = await listen("3-1232.major.100", steps)
    for (const ear of ears) {
      assert(audible < ear.peak() && ear.peak() < 0.9, `the peak is ${ear.peak()} at ${hertz} Hz`)
    }
  }
})
