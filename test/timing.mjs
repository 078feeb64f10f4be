#!/usr/bin/env node
// Listens to when the built page's notes begin, through holdups and after Stop.
import assert from "node:assert/strict"
import { test } from "node:test"
import { chimes, listen, melody, piece, playOnly, tickSeconds } from "./support/listening.mjs"

test("the rhythm is even, though the audio clock moves in jumps", async () => {
  const { sound } = await listen("3x5-1010.major.200", [...playOnly(chimes), { wait: 5 }])
  for (let tick = 2; tick < 16; tick += 2) {
    const lateness = sound.part(tick * tickSeconds).onset() - sound.onset()
    assert(Math.abs(lateness) < 0.002, `tick ${tick} is ${lateness} s late`)
  }
})

test("after a stall the tune goes on from where it was, and doesn't rush", async () => {
  const steps = [...playOnly(chimes), { wait: 0.8 }, { wait: 1.5, isStalled: true }, { wait: 2 }]
  const { sound } = await listen(piece, steps)
  const later = sound.part(2)
  const heard = [0, 1, 2, 3].map(tick => later.noteAt(later.onset() + tick * tickSeconds, chimes))
  assert.deepEqual(heard, melody.slice(3, 7))
})

// The Alberti bass at 40 steps, where step 1 is given a D after it has been played.
const alberti = "3x5-15351535.major.360"
const playAndEdit = [
  { css: "#length-40" }, ...playOnly(chimes), { wait: 0.55 }, { css: "#step-1 .note-2" },
]

function assertInTime(starts, count) {
  assert.equal(starts.length, count)
  starts.forEach((start, tick) => {
    const lateness = start - starts[0] - tick / 6
    assert(Math.abs(lateness) < 0.001, `tick ${tick} is ${lateness} s late`)
  })
}

test("an edit that holds the page up for 0.7 s doesn't make the tune stumble", async () => {
  const steps = [...playAndEdit, { wait: 0.7, isStalled: true }, { wait: 6.1 }]
  const { sound, starts } = await listen(alberti, steps)
  assertInTime(starts, 44)
  const heard = [1, 41].map(tick => sound.part(0, starts[tick] + 1 / 6).noteAt(starts[tick], chimes))
  assert.deepEqual(heard, ["G", "D"])
})

test("the tune keeps time while the pointer, on its way to an edit, delays the timers", async () => {
  const [cell, drawing] = ["#step-1 .note-2", { wait: 0.14, isStalled: true }]
  const events = ["pointermove", "pointerdown", "pointerup"]
  const way = events.flatMap(pointer => [drawing, { pointer, css: cell }])
  const edit = [{ wait: 0.5 }, ...way, drawing, { css: cell }, { wait: 0.7, isStalled: true }]

  // Each round falls at another part of a step.
  const rounds = Array(6).fill([...edit, { click: "Undo" }, { wait: 1.1 }])
  const { starts } = await listen(alberti, [...playOnly(chimes), ...rounds.flat()])
  assertInTime(starts, 103)
})

test("after an edit and a longer stall, the tune still goes on from where it was", async () => {
  const steps = [...playAndEdit, { wait: 2, isStalled: true }, { wait: 1 }]
  const { sound, starts } = await listen(alberti, steps)
  assertInTime(starts.slice(0, 9), 9)
  assertInTime(starts.slice(10, 14), 4)
  const heard = starts.slice(9, 13).map(start => sound.part(0, start + 1 / 6).noteAt(start, chimes))
  assert.deepEqual(heard, ["D", "E", "D", "C"])
})

for (const [when, again] of [
  ["straight away", [{ wait: 0.1 }, { click: "Stop" }, { click: "Play" }]],
  ["in the same instant", [{ wait: 0.3 }, { click: "Stop", times: 2 }]],
]) {
  test(`after an edit and Stop, Play ${when} starts afresh, with nothing left over`, async () => {
    const { sound, starts, clicks } = await listen(alberti, [...playAndEdit, ...again, { wait: 1.4 }])
    const later = starts.filter(start => start >= clicks.at(-1))
    assertInTime(later, 8)
    assert(later[0] - clicks.at(-1) < 0.2)
    const heard = later.slice(0, 2).map(start => sound.part(0, start + 1 / 6).noteAt(start, chimes))
    assert.deepEqual(heard, ["C", "D"])
  })
}

test("a note that's due just after Stop isn't struck", async () => {
  // Step 1, an E, is due at 0.45 s.
  const steps = [...playOnly(chimes), { wait: 0.44 }, { click: "Stop" }, { wait: 1 }]
  const { sound } = await listen(piece, steps)
  const strength = sound.part(0.45, 0.05).strength(chimes.lowestHertz * 2 ** (4 / 12))
  assert(strength < 0.01, `the E has a strength of ${strength}`)
})

for (const [opening, start, end] of [[[], "Play", "Stop"], [playOnly(), "Chimes", "Chimes"]]) {
  test(`no note begins after a click on ${end} has silenced it, whenever that comes`, async () => {
    const rounds = Array.from({ length: 20 }, (_, round) => [
      { click: start }, { wait: 0.3 + round * 0.007 }, { click: end }, { wait: 1 },
    ])
    const { starts, clicks } = await listen("3x5-1535.major.600", [...opening, ...rounds.flat()])
    for (const time of clicks.slice(opening.length).filter((_, index) => index % 2 === 1)) {
      // The last note began within a step, and one jump of the audio clock.
      assert(starts.some(other => time - 0.122 < other && other < time), "nothing was playing")
      assert.deepEqual(starts.filter(other => time <= other && other < time + 1), [])
    }
  })
}
