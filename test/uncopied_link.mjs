#!/usr/bin/env node
// Looks at the link that the built page shows when the clipboard is denied.
import assert from "node:assert/strict"
import { test } from "node:test"
import { click, clickAt, inPage, resize, site } from "./support/looking.mjs"

function melody() {
  return inPage(() => [...document.querySelectorAll(".written")].map(cell => cell.textContent))
}

// Presses Copy a link with the clipboard denied, and returns the link in the message.
async function showLink() {
  const permission = { name: "clipboard-write" }
  await site.send("Browser.setPermission", { permission, setting: "denied" })
  await click("main > header button")
  return inPage(async () => {
    while (!document.querySelector(".toast")) await new Promise(requestAnimationFrame)
    return document.querySelector(".toast span").textContent.match(/http.*/s)[0]
  })
}

// Each line of the message, and then its button.
const messageBoxes = () => inPage(() => {
  const words = new Range()
  words.selectNodeContents(document.querySelector(".toast span"))
  const button = document.querySelector(".toast [aria-label=Dismiss]")
  return [...words.getClientRects(), button.getBoundingClientRect()].map(box => box.toJSON())
})

async function assertMessageInSight() {
  const [width, height] = await inPage(() => [visualViewport.width, visualViewport.height])
  for (const { left, top, right, bottom } of await messageBoxes()) {
    const isInside = 0 <= left && right <= width && 0 <= top && bottom <= height
    assert(isInside, `a part runs from ${left}, ${top} to ${right}, ${bottom}, in ${width} by ${height}`)
  }
}

for (const width of [320, 390, 1280]) {
  test(`at ${width} pixels, an uncopied link can be read, selected and dismissed`, async () => {
    await resize(width)
    await site.visit("/?tune=3x5-15351535.major.360")
    await click("#length-64")
    const [shown, link] = [await melody(), await showLink()]
    await assertMessageInSight()

    const lastLine = (await messageBoxes()).at(-2)
    await clickAt({ x: lastLine.x + 2, y: lastLine.y + lastLine.height / 2 }, 3)
    assert.equal(await inPage(() => getSelection().toString()), link)

    await click(".toast [aria-label=Dismiss]")
    assert.equal(await inPage(() => document.querySelectorAll(".toast").length), 0)
    await inPage(() => localStorage.clear())
    await site.visit(link.slice(link.indexOf("/?")))
    assert.equal(shown.length, 64)
    assert.deepEqual(await melody(), shown)
  })
}

test("the message fits any window, however long the piece or the site's address", async () => {
  for (const [length, folder] of [[4, ""], [24, ""], [40, ""], [64, ""], [64, `${"w".repeat(120)}/`]]) {
    await site.visit(`/?tune=8x9-${"8".repeat(length)}.pentatonic.600`)
    await inPage(folder => history.replaceState(null, "", `/${folder}`), folder)
    await showLink()
    for (const width of [320, 360, 390, 480, 600, 768, 1024, 1280, 1920]) {
      await resize(width)
      await assertMessageInSight()
    }
  }
})

test("the link is shown just as well when the browser is slow to refuse", async () => {
  await resize(320)
  await site.visit("/?tune=3x5-15351535.major.360")
  await inPage(() => {
    const writeText = navigator.clipboard.writeText.bind(navigator.clipboard)
    const pause = () => new Promise(resolve => setTimeout(resolve, 500))
    navigator.clipboard.writeText = text => pause().then(() => writeText(text))
  })

  assert.equal(new URL(await showLink()).search, "?tune=3x5-15351535.major.360")
  await assertMessageInSight()
})
