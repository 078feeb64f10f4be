// Opens the built page in Chromium, to click on it and measure it.
import { after } from "node:test"
import { openSite } from "./chromium.mjs"

export const site = await openSite(process.env.SITE)
after(() => site.close())

// Runs a function in the page, once what came before has been drawn and has come to rest. A busy
// button's spinner has no end to skip to, so that's waited for.
export function inPage(work, ...values) {
  return site.evaluate(`(async () => {
    do await new Promise(requestAnimationFrame)
    while (!document.querySelector("main") || document.querySelector("[aria-busy=true]"))
    document.getAnimations().forEach(animation => animation.finish())
    return (${work})(...${JSON.stringify(values)})
  })()`)
}

export function resize(width, height = 560) {
  const metrics = { width, height, deviceScaleFactor: 1, mobile: false }
  return site.send("Emulation.setDeviceMetricsOverride", metrics)
}

export async function clickAt({ x, y }, clickCount = 1) {
  for (const type of ["mousePressed", "mouseReleased"]) {
    await site.send("Input.dispatchMouseEvent", { type, x, y, button: "left", clickCount })
  }
}

export async function click(selector) {
  await clickAt(await inPage(selector => {
    const target = document.querySelector(selector)
    target.scrollIntoView({ block: "center" })
    const box = target.getBoundingClientRect()
    return { x: box.x + box.width / 2, y: box.y + box.height / 2 }
  }, selector))
}
