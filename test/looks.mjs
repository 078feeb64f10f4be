#!/usr/bin/env node
// Looks at the built page under settings that a Stet page test can't choose.
import assert from "node:assert/strict"
import { test } from "node:test"
import { click, inPage, resize, site } from "./support/looking.mjs"

// Turns high contrast on, as "light" or "dark", or off with null.
function setContrast(scheme) {
  const forced = [
    { name: "forced-colors", value: "active" },
    { name: "prefers-color-scheme", value: scheme },
  ]
  return site.send("Emulation.setEmulatedMedia", { features: scheme ? forced : [] })
}

// Opens a visit with just this in its notebook, in a window that's tall enough for the whole page.
async function openSaved(entry) {
  await resize(1280, 1700)
  await site.visit("/")
  await inPage(saved => localStorage.setItem("notebook", saved), JSON.stringify({ entries: [entry] }))
  await site.visit("/")
}

const harbor = { piece: "3-1343654583036505.pentatonic.280", original: "3-1343654583036505" }
const pinnedAndHidden = { ...harbor, piece: "3x5-1343634383436343.pentatonic.280", pins: [2, 3, 4] }

// What a picture of the window shows in each match's box, as rows of pixels. A pixel is true if it
// has a contrast of 3 to 1 with the high contrast background.
async function inkIn(selector) {
  await inPage(() => {})
  const { data } = await site.send("Page.captureScreenshot")
  return inPage(async (selector, data) => {
    const bytes = Uint8Array.from(atob(data), letter => letter.charCodeAt(0))
    const picture = await createImageBitmap(new Blob([bytes]))
    const pen = new OffscreenCanvas(picture.width, picture.height).getContext("2d")
    pen.drawImage(picture, 0, 0)
    const isDark = matchMedia("(prefers-color-scheme: dark)").matches
    const isInk = (...color) => {
      const [red, green, blue] = color.map(part => (part / 255) ** 2.2)
      const light = 0.2126 * red + 0.7152 * green + 0.0722 * blue + 0.05
      return (isDark ? light / 0.05 : 1.05 / light) >= 3
    }

    return [...document.querySelectorAll(selector)].map(element => {
      const box = element.getBoundingClientRect()
      const [left, top, right, bottom] = [box.left, box.top, box.right, box.bottom].map(Math.round)
      return Array.from({ length: bottom - top }, (_, y) => {
        const row = pen.getImageData(left, top + y, right - left, 1).data
        return Array.from({ length: right - left }, (_, x) => isInk(...row.subarray(4 * x, 4 * x + 3)))
      })
    })
  }, selector, data)
}

const middle = items => items[Math.floor(items.length / 2)]
const hasInk = rows => rows.flat().some(Boolean)
const isFilled = rows => rows.map(middle).every(Boolean)
const indexesWhere = (pictures, holds) => pictures.flatMap((rows, index) => holds(rows) ? [index] : [])

for (const scheme of ["light", "dark"]) {
  test(`in ${scheme} high contrast, the grid shows its cells and the chart its bars`, async () => {
    await setContrast(scheme)
    await openSaved(harbor)
    const cells = await inkIn(".cell:not(.written)")
    const isRuled = rows => rows.at(-1).every(Boolean) && rows.every(row => row.at(-1))
    assert.equal(cells.filter(rows => isRuled(rows) && !middle(middle(rows))).length, 16 * 8)

    assert.equal((await inkIn(".bar")).filter(isFilled).length, 61)

    // Only the current length's column has a frame.
    assert.deepEqual(indexesWhere(await inkIn(".chart button"), rows => rows[10][0]), [16 - 4])
  })

  test(`in ${scheme} high contrast, the review shows its notes, and which are highlighted`, async () => {
    await setContrast(scheme)
    await openSaved(harbor)
    await click("[aria-label='Also every 5th note']")
    for (const [picture, code, highlighted] of [
      ["#before", "1343654583036505", [1, 2, 3, 5, 6, 7, 9, 10, 11, 13, 14, 15]],
      ["#after", "1343634383436343", [5, 7, 10, 13, 14, 15]],
    ]) {
      const notes = await inkIn(`${picture} i`)
      const heights = notes.map(rows => rows.length - rows.findIndex(middle))
      assert.deepEqual(heights, [...code].map(row => 4 + 5 * row))
      assert.deepEqual(indexesWhere(notes, isFilled), highlighted)
    }
  })

  test(`in ${scheme} high contrast, the pins and the outlines of hidden notes show`, async () => {
    await setContrast(scheme)
    await openSaved(pinnedAndHidden)
    assert.equal((await inkIn(".pin svg")).filter(hasInk).length, 3)

    // An outline is a row of dashes near the top of a cell.
    const dashes = row => row.filter((isInk, x) => isInk && !row[x - 1]).length
    const isOutlined = rows => rows.slice(0, 3).some(row => dashes(row) > 4)
    const outlined = indexesWhere(await inkIn(".cell"), isOutlined).map(cell => Math.floor(cell / 9))
    assert.deepEqual(outlined, [5, 7, 10, 13, 14, 15])

    await click("#regrouped button")
    await click("[aria-label='Also every 5th note']")
    assert.equal((await inkIn(".skyline .pin svg")).filter(hasInk).length, 6)
  })
}

// The least space between the texts of two matches that are showing side by side.
const leastSpace = selector => inPage(selector => {
  const isShowing = element => element.checkVisibility({ visibilityProperty: true })
  const boxes = [...document.querySelectorAll(selector)].filter(isShowing).map(element => {
    const text = new Range()
    text.selectNodeContents(element)
    return text.getBoundingClientRect()
  })

  const pairs = boxes.slice(1).map((box, index) => [boxes[index], box])
  const sideBySide = pairs.filter(([one, next]) => next.top < one.bottom)
  if (sideBySide.length === 0) throw new Error(`there's no row of ${selector}`)
  return Math.min(...sideBySide.map(([one, next]) => next.left - one.right))
}, selector)

const scrollsSideways = () => inPage(() => {
  const { scrollWidth, clientWidth } = document.documentElement
  return scrollWidth > clientWidth
})

test("at 320 pixels, the chart's lengths stand clear of each other", async () => {
  await setContrast(null)
  await openSaved(harbor)
  await resize(320)
  const space = await leastSpace(".chart .length")
  assert(space >= 4, `the least space is ${space} pixels`)
  assert(!await scrollsSideways())
})

const longest = `9-${"12345678".repeat(8)}`

// Each part of the page, as a saved piece and the buttons that lead to it.
const screens = [
  [pinnedAndHidden, []],
  [{ ...harbor, pins: [2, 3, 4] }, ["[aria-label='Also every 5th note']"]],
  [{ piece: `${longest}.major.280`, original: longest }, ["[aria-label='Also every 3rd note']"]],
  [harbor, [".phrase-tools button"]],
]

// Tags each element that has nothing in it, and so is seen only by its background or its shadow.
const tagShapes = () => inPage(() => {
  const within = document.querySelector("dialog") ?? document.querySelector("main")
  for (const element of within.querySelectorAll(":empty:not(svg *, input)")) {
    const { backgroundColor, boxShadow } = getComputedStyle(element)
    const isPainted = backgroundColor !== "rgba(0, 0, 0, 0)" || boxShadow !== "none"

    // The margin is blank paper, for the grid to scroll under.
    if (isPainted && !element.matches(".margin")) element.dataset.shape = ""
  }

  return [...document.querySelectorAll("[data-shape]")].map(shape => shape.classList[0] ?? shape.tagName)
})

test("every shape that's drawn in ordinary colors shows in high contrast too", async () => {
  const lost = new Set()
  for (const [entry, buttons] of screens) {
    await setContrast(null)
    await openSaved(entry)
    for (const button of buttons) await click(button)
    const names = await tagShapes()
    for (const scheme of ["light", "dark"]) {
      await setContrast(scheme)
      const shapes = await inkIn("[data-shape]")
      for (const index of indexesWhere(shapes, rows => !hasInk(rows))) lost.add(names[index])
    }
  }

  assert.deepEqual([...lost], [])
})

// These take in the narrowest width for each of the chart's and the review's layouts.
const widths = [320, 360, 390, 432, 480, 520, 576, 700, 960, 1024, 1280]

test("no row of numbers runs together, at any width or length", async () => {
  // The chart's have the width of a space between them. Steps can be counted, and have a bit less.
  const rows = { ".chart .length": 3, ".step-number": 2, ".zoomed small": 2, ".skyline small": 2 }
  const crowded = new Set()
  await setContrast(null)
  for (const length of [16, 18, 26, 28, 36, 38, 64]) {
    // At an even length, the 2nd as a second zoom puts these two notes in conflict.
    const code = `3-${"12".repeat(length / 2)}`
    await openSaved({ piece: `${code}.major.280`, original: code })
    await click("[aria-label='Also every 2nd note']")
    assert(await inPage(() => document.querySelector("dialog").open))
    for (const width of widths) {
      await resize(width)
      for (const [row, least] of Object.entries(rows)) {
        if (await leastSpace(row) < least) crowded.add(`${row} at ${width}`)
      }

      assert(!await scrollsSideways())
    }
  }

  assert.deepEqual([...crowded], [])
})
