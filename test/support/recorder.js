// Runs in the page, and records what it sends to the loudspeaker.
//
// The page is given an OfflineAudioContext for its AudioContext, and a clock that moves only while
// the test waits. So Web Audio really renders the sound, and a busy machine can't change it.
(() => {
  const rate = 48000
  const longestSeconds = 40

  // Like a sound card's, the audio clock moves in jumps of this many samples.
  const blockSize = 1024

  let pageMs = 60000
  let lastTimer = 0
  const timers = new Map()
  const realSetTimeout = setTimeout
  performance.now = () => pageMs
  window.clearTimeout = id => timers.delete(id)
  window.setTimeout = (run, delay = 0) => {
    timers.set(++lastTimer, { run, due: pageMs + delay })
    return lastTimer
  }

  // As in the strictest browsers, nothing sounds until the page has asked to resume.
  const context = new OfflineAudioContext(2, longestSeconds * rate, rate)
  const resumeRendering = context.resume.bind(context)
  let state = "suspended"
  Object.defineProperty(context, "state", { get: () => state })
  context.resume = async () => { state = "running" }
  window.AudioContext = function () { return context }

  // A source that's stopped before its start never sounds.
  const sources = new Map()
  const { start, stop } = AudioBufferSourceNode.prototype
  AudioBufferSourceNode.prototype.start = function (when = 0) {
    sources.set(this, Math.max(when, context.currentTime))
    start.call(this, when)
  }
  AudioBufferSourceNode.prototype.stop = function (when = 0) {
    if (Math.max(when, context.currentTime) <= sources.get(this)) sources.delete(this)
    stop.call(this, when)
  }

  const clicks = []
  let rendering = null
  let played = 0
  let rendered = 0

  async function renderBlock() {
    rendered += blockSize
    const paused = context.suspend((rendered - 0.5) / rate)
    if (rendering) await resumeRendering()
    else rendering = context.startRendering()
    await paused
  }

  const letPageRun = () => new Promise(resolve => realSetTimeout(resolve))

  async function passMillisecond() {
    pageMs += 1
    if (state === "running") played += rate / 1000
    if (played >= rendered + blockSize) await renderBlock()
  }

  async function runTimers() {
    for (const [id, timer] of [...timers]) {
      if (timer.due > pageMs || !timers.delete(id)) continue
      timer.run()
      await letPageRun()
    }
  }

  async function take(step) {
    if (step.wait) {
      for (let ms = 0; ms < step.wait * 1000; ms++) {
        await passMillisecond()
        if (!step.isStalled) await runTimers()
      }
    } else if (step.pointer) {
      const event = new PointerEvent(step.pointer, { bubbles: true })
      document.querySelector(step.css).dispatchEvent(event)
    } else if (step.suspend) {
      state = "suspended"
    } else {
      clicks.push(played / rate)
      const targets = [...document.querySelectorAll(step.css ?? "button, label")]
      const target = targets.find(target => target.textContent.startsWith(step.click ?? ""))
      for (let count = 0; count < (step.times ?? 1); count++) target.click()
      await letPageRun()
    }
  }

  // Takes the steps, and returns each ear's samples as base64, and the times of the notes and clicks.
  window.record = async steps => {
    while (!document.querySelector("main")) await letPageRun()
    for (const step of steps) await take(step)
    await renderBlock()
    await resumeRendering()
    const buffer = await rendering
    const channels = [0, 1].map(ear => new Promise(resolve => {
      const reader = new FileReader()
      reader.onload = () => resolve(reader.result.split(",")[1] ?? "")
      reader.readAsDataURL(new Blob([buffer.getChannelData(ear).subarray(0, played)]))
    }))

    const starts = [...sources.values()].filter(time => time < played / rate)
    return { rate, channels: await Promise.all(channels), starts, clicks }
  }
})()
