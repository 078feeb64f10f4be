// Serves the built site, and opens it in a headless Chromium that's driven over its DevTools pipe.
import { spawn } from "node:child_process"
import { EventEmitter, once } from "node:events"
import { mkdtemp, readFile, rm } from "node:fs/promises"
import { createServer } from "node:http"
import { tmpdir } from "node:os"
import { extname, join } from "node:path"

const contentTypes = { ".html": "text/html", ".js": "text/javascript", ".css": "text/css" }

async function serve(folder) {
  const server = createServer(async (request, response) => {
    const { pathname } = new URL(request.url, "file:")
    const file = join(folder, pathname === "/" ? "index.html" : pathname)
    const body = await readFile(file).catch(() => null)
    const type = contentTypes[extname(file)] ?? "application/octet-stream"
    response.writeHead(body ? 200 : 404, { "content-type": type }).end(body)
  })

  await once(server.listen(0, "127.0.0.1"), "listening")
  return server
}

// `prelude` is a script to run in each page before any of its own.
export async function openSite(folder, prelude = "") {
  const server = await serve(folder)
  const profile = await mkdtemp(join(tmpdir(), "postcard-"))
  const flags = ["--headless", "--remote-debugging-pipe", `--user-data-dir=${profile}`]
  if (process.env.STET_NO_BROWSER_SANDBOX === "1") flags.push("--no-sandbox")

  // Chromium quits when its pipe closes, so it can't outlive this script.
  const program = process.env.CHROME_PATH ?? process.env.CHROME ?? "chromium"
  const chromium = spawn(program, flags, { stdio: ["ignore", "ignore", "ignore", "pipe", "pipe"] })
  const closed = once(chromium, "close")

  const messages = new EventEmitter()
  let unread = ""
  chromium.stdio[4].setEncoding("utf8").on("data", chunk => {
    const parts = chunk.split("\0")
    parts[0] = unread + parts[0]
    unread = parts.pop()
    for (const message of parts.map(part => JSON.parse(part))) {
      messages.emit(message.method ?? message.id, message)
    }
  })

  let lastId = 0
  async function send(method, params, sessionId) {
    const id = ++lastId
    chromium.stdio[3].write(JSON.stringify({ id, method, params, sessionId }) + "\0")
    const [{ error, result }] = await once(messages, id)
    const problem = error?.message ?? result.exceptionDetails?.exception.description
    if (problem) throw new Error(problem)
    return result
  }

  const { targetId } = await send("Target.createTarget", { url: "about:blank" })
  const { sessionId } = await send("Target.attachToTarget", { targetId, flatten: true })
  await send("Page.enable", {}, sessionId)
  await send("Page.addScriptToEvaluateOnNewDocument", { source: prelude }, sessionId)

  return {
    // Sends a DevTools command to the page.
    send: (method, params) => send(method, params, sessionId),

    async visit(path) {
      const loaded = once(messages, "Page.loadEventFired")
      const url = `http://127.0.0.1:${server.address().port}${path}`
      await send("Page.navigate", { url }, sessionId)
      await loaded
    },

    async evaluate(expression) {
      const params = { expression, awaitPromise: true, returnByValue: true }
      return (await send("Runtime.evaluate", params, sessionId)).result.value
    },

    async close() {
      chromium.kill()
      await closed
      server.close()
      await rm(profile, { recursive: true, force: true, maxRetries: 10 })
    },
  }
}
