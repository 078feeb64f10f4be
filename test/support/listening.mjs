// Plays the built page in Chromium, and says what was heard.
import assert from "node:assert/strict"
import { readFile } from "node:fs/promises"
import { after } from "node:test"
import { openSite } from "./chromium.mjs"

const recorder = await readFile(new URL("recorder.js", import.meta.url), "utf8")
const site = await openSite(process.env.SITE, recorder)
after(() => site.close())

export const piece = "3x5-13035303.major.200"
export const melody = ["C", "E", "rest", "E", "G", "E", "rest", "E"]
export const tickSeconds = 0.3
export const copies = [
  { name: "Chimes", pace: 1, lowestHertz: 523.25 },
  { name: "Harp", pace: 3, lowestHertz: 261.63 },
  { name: "Reed", pace: 5, lowestHertz: 261.63 },
  { name: "Bass", pace: 15, lowestHertz: 130.81 },
]
export const [chimes, harp, reed, bass] = copies
const letters = ["C", "D♭", "D", "E♭", "E", "F", "G♭", "G", "A♭", "A", "B♭", "B"]

// A note peaks above this, and the echo that's left in a rest stays below it.
export const audible = 0.03

class Sound {
  constructor(samples, rate) { Object.assign(this, { samples, rate }) }

  part(from, seconds = Infinity) {
    const samples = this.samples.subarray(from * this.rate, (from + seconds) * this.rate)
    assert(samples.length > 0, `the recording ends before ${from} s`)
    return new Sound(samples, this.rate)
  }

  peak() { return this.samples.reduce((most, sample) => Math.max(most, Math.abs(sample)), 0) }

  // When the first note begins, in seconds.
  onset() {
    const index = this.samples.findIndex(sample => Math.abs(sample) > audible)
    assert(index >= 0, "there's nothing to hear")
    return index / this.rate
  }

  strength(hertz) {
    let sine = 0, cosine = 0
    this.samples.forEach((sample, index) => {
      const angle = 2 * Math.PI * hertz * index / this.rate
      sine += sample * Math.sin(angle)
      cosine += sample * Math.cos(angle)
    })

    return 2 * Math.hypot(sine, cosine) / this.samples.length
  }

  // The strongest pitch in the copy's own octave, a little after `start`.
  noteAt(start, copy) {
    const held = this.part(start + 0.1, 0.15)
    const strengths = letters.map((_, index) => held.strength(copy.lowestHertz * 2 ** (index / 12)))
    const strongest = Math.max(...strengths)
    return strongest > audible ? letters[strengths.indexOf(strongest)] : "rest"
  }
}

// Opens a piece, and has recorder.js take the steps. Returns what the two ears heard, the left one's
// `sound` by itself, and the times in seconds at which each note began and each click was made.
export async function listen(code, steps) {
  await site.visit(`/?tune=${code}`)
  const { rate, channels, starts, clicks } = await site.evaluate(`record(${JSON.stringify(steps)})`)
  const bytes = channels.map(base64 => new Uint8Array(Buffer.from(base64, "base64")))
  const ears = bytes.map(({ buffer }) => new Sound(new Float32Array(buffer), rate))
  return { ears, sound: ears[0], starts, clicks }
}

export function playOnly(...wanted) {
  const muted = copies.filter(copy => !wanted.includes(copy))
  return [...muted.map(copy => ({ click: copy.name })), { click: "Play" }]
}
