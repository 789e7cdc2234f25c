// Plays the built site in Chromium, for what a page test can't cause.
import { spawn } from "node:child_process"
import { once } from "node:events"
import { existsSync, mkdtempSync, readFileSync } from "node:fs"
import { rm } from "node:fs/promises"
import { createServer } from "node:http"
import { tmpdir } from "node:os"
import { extname, join } from "node:path"
import { setTimeout as sleep } from "node:timers/promises"

const content_types = { ".html": "text/html", ".js": "text/javascript", ".css": "text/css" }

function serve_site(request, response) {
  const path = new URL(request.url, "http://127.0.0.1").pathname
  const file = join(process.env.SITE, path == "/" ? "index.html" : path)
  if (!existsSync(file)) return response.writeHead(404).end()
  response.writeHead(200, { "content-type": content_types[extname(file)] ?? "image/svg+xml" })
  response.end(readFileSync(file))
}

// Returns a function that sends one DevTools command, and waits for its answer.
function connect(chromium) {
  const waiting = new Map()
  let last_id = 0
  let unread = ""
  chromium.stdio[4].setEncoding("utf8").on("data", text => {
    const messages = (unread + text).split("\0")
    unread = messages.pop()
    for (const { id, result, error } of messages.map(message => JSON.parse(message))) {
      if (error) waiting.get(id)?.reject(new Error(error.message))
      else waiting.get(id)?.resolve(result)
      waiting.delete(id)
    }
  })

  return (method, params = {}, sessionId) => new Promise((resolve, reject) => {
    waiting.set(++last_id, { resolve, reject })
    chromium.stdio[3].write(JSON.stringify({ id: last_id, method, params, sessionId }) + "\0")
  })
}

// Each tab has its own storage, so it starts with nothing saved.
async function open_tab(send_to_browser, url) {
  const { browserContextId } = await send_to_browser("Target.createBrowserContext")
  const { targetId } = await send_to_browser("Target.createTarget", { url, browserContextId })
  const { sessionId } = await send_to_browser("Target.attachToTarget", { targetId, flatten: true })
  const send = (method, params) => send_to_browser(method, params, sessionId)

  // Runs a function in the page.
  async function run(code, ...values) {
    const expression = `(${code})(...${JSON.stringify(values)})`
    const answer = await send("Runtime.evaluate", { expression, returnByValue: true, awaitPromise: true })
    if (answer.exceptionDetails) throw new Error(answer.exceptionDetails.exception.description)
    return answer.result.value
  }

  async function wait_until(code, ...values) {
    const deadline = Date.now() + 30_000
    while (!await run(code, ...values)) {
      if (Date.now() > deadline) throw new Error(`this never came true: ${code}`)
      await sleep(50)
    }
  }

  await wait_until(() => document.querySelector(".slice canvas") != null)
  const close = () => send_to_browser("Target.disposeBrowserContext", { browserContextId })
  return { send, send_to_browser, run, wait_until, close }
}

// `steps` is given a function that opens a block, such as "pebble-1".
export async function play(steps, flags = []) {
  const server = createServer(serve_site).listen(0, "127.0.0.1")
  await once(server, "listening")
  const profile = mkdtempSync(join(tmpdir(), "fossil-"))
  const chromium = spawn(
    process.env.CHROME_PATH || process.env.CHROME || "chromium",
    ["--headless", "--no-sandbox", "--remote-debugging-pipe", `--user-data-dir=${profile}`, ...flags],
    { stdio: ["ignore", "ignore", "ignore", "pipe", "pipe"], timeout: 300_000 },
  )

  const exited = once(chromium, "exit")
  const send_to_browser = connect(chromium)
  try {
    await Promise.race([
      steps(block => open_tab(send_to_browser, `http://127.0.0.1:${server.address().port}/?block=${block}`)),
      exited.then(() => { throw new Error("Chromium stopped") }),
    ])
  } finally {
    chromium.kill()
    await exited
    server.close()

    // Chromium's helpers can go on writing here for a moment.
    await rm(profile, { recursive: true, force: true, maxRetries: 10 })
  }
}
