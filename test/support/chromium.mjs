// Serves the built site on the loopback address, and opens it in a real Chromium.
import { spawn } from "node:child_process"
import { mkdtempSync, readFileSync, rmSync } from "node:fs"
import { createServer } from "node:http"
import { once } from "node:events"
import { tmpdir } from "node:os"
import { extname, join } from "node:path"
import { setTimeout as sleep } from "node:timers/promises"

const types = { ".html": "text/html", ".js": "text/javascript", ".wasm": "application/wasm" }

// The page's policy allows only its own scripts, so the tests' tap is served as one of them.
async function serve(folder) {
  const server = createServer((request, response) => {
    const path = new URL(request.url, "http://localhost").pathname.replace(/\/$/, "/index.html")
    try {
      const body = readFileSync(join(path === "/tap.js" ? import.meta.dirname : folder, path))
      response.writeHead(200, { "content-type": types[extname(path)] ?? "text/plain" }).end(body)
    } catch {
      response.writeHead(404).end()
    }
  })
  await once(server.listen(0, "127.0.0.1"), "listening")
  return server
}

// Returns a function that sends one command of the DevTools protocol, and gives its result.
function connect(chromium) {
  const waiting = new Map()
  let unread = ""
  chromium.stdio[4].on("data", chunk => {
    const messages = (unread + chunk).split("\0")
    unread = messages.pop()
    for (const message of messages.map(text => JSON.parse(text))) waiting.get(message.id)?.(message)
  })

  return (method, params, sessionId) => new Promise((resolve, reject) => {
    const id = waiting.size + 1
    waiting.set(id, reply => reply.error ? reject(Error(reply.error.message)) : resolve(reply.result))
    chromium.stdio[3].write(JSON.stringify({ id, method, params, sessionId }) + "\0")
  })
}

// This runs in the page. It clicks the control that has a label, and says whether there was one.
function press(label) {
  const button = [...document.querySelectorAll("button, label")]
    .find(it => (it.ariaLabel ?? it.textContent.trim()) === label)
  button?.click()
  return button !== undefined
}

// Starts Chromium, and ends it after `use`, which can run an expression in the page, send it a
// command or open another tab. A crash ends all of the browser's processes with no warning.
async function visit(profile, url, use, { prelude = "", flags = [], endsInCrash = false } = {}) {
  const usual = ["--headless", "--no-sandbox", "--remote-debugging-pipe", `--user-data-dir=${profile}`]
  const chromium = spawn(process.env.CHROME_PATH ?? "chromium", [...usual, ...flags], {
    stdio: ["ignore", "ignore", "ignore", "pipe", "pipe"],
    timeout: 120_000,
    detached: endsInCrash,
  })
  const send = connect(chromium)

  async function openTab(address) {
    const { targetId } = await send("Target.createTarget", { url: "about:blank" })
    const { sessionId } = await send("Target.attachToTarget", { targetId, flatten: true })
    const command = (method, params) => send(method, params, sessionId)
    await command("Page.enable")
    await command("Page.addScriptToEvaluateOnNewDocument", { source: `${press}\n${prelude}` })
    await command("Page.navigate", { url: new URL(address, url).href })
    const run = async expression => {
      const options = { expression, userGesture: true, returnByValue: true }
      return (await command("Runtime.evaluate", options)).result.value
    }
    return { run, command }
  }

  try {
    const { run, command } = await openTab(url)
    await use(run, command, openTab)
  } finally {
    if (endsInCrash) process.kill(-chromium.pid, "SIGKILL")
    else send("Browser.close")
    await once(chromium, "exit")
  }
}

// Gives `use` a way to visit the site several times, with what the browser keeps in between.
export async function withSite(folder, use) {
  const server = await serve(folder)
  const profile = mkdtempSync(join(tmpdir(), "mosaic-"))
  const origin = `http://127.0.0.1:${server.address().port}`
  try {
    await use((address, usePage, options) => visit(profile, origin + address, usePage, options))
  } finally {
    server.close()
    rmSync(profile, { recursive: true, force: true, maxRetries: 5 })
  }
}

// `prelude` is a script that runs before the page's own.
export function withPage(folder, address, prelude, use) {
  return withSite(folder, visit => visit(address, use, { prelude }))
}

export async function until(run, expression, wanted, { pause = 100 } = {}) {
  let got
  for (let waited = 0; waited < 40_000; waited += pause) {
    got = JSON.stringify(await run(expression))
    if (got === JSON.stringify(wanted)) return
    await sleep(pause)
  }
  throw Error(`${expression} gave ${got}, and not ${JSON.stringify(wanted)}`)
}
