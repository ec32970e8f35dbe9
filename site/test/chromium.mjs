// Opens the built site in Chromium, for what a page test can't reach.
import { spawn } from "node:child_process"
import { once } from "node:events"
import { mkdtempSync, readFileSync } from "node:fs"
import { rm } from "node:fs/promises"
import { createServer } from "node:http"
import { tmpdir } from "node:os"
import { extname, join } from "node:path"

const types = { ".html": "text/html", ".js": "text/javascript", ".css": "text/css" }

async function serve(folder) {
  const server = createServer((request, reply) => {
    const { pathname } = new URL(request.url, "http://site")
    const file = join(folder, pathname === "/" ? "index.html" : pathname)
    try {
      const body = readFileSync(file)
      reply.writeHead(200, { "content-type": types[extname(file)] ?? "text/plain" }).end(body)
    } catch {
      reply.writeHead(404).end()
    }
  })

  await once(server.listen(0, "127.0.0.1"), "listening")
  return server
}

// Chromium reads commands from its third pipe and answers on its fourth. Each ends in a zero byte.
function connect(chromium, onEvent) {
  const waiting = new Map()
  let lastId = 0, unread = ""
  chromium.stdio[4].setEncoding("utf8").on("data", text => {
    const messages = text.split("\0")
    messages[0] = unread + messages[0]
    unread = messages.pop()
    for (const message of messages.map(it => JSON.parse(it))) {
      if (message.id) waiting.get(message.id)(message)
      else onEvent(message)
    }
  })

  chromium.on("exit", () => waiting.forEach(answer => answer({ error: { message: "it quit" } })))
  return async (method, params = {}, sessionId) => {
    const id = ++lastId
    chromium.stdio[3].write(JSON.stringify({ id, method, params, sessionId }) + "\0")
    const { result, error } = await new Promise(answer => waiting.set(id, answer))
    if (error) throw new Error(`Chromium couldn't do ${method}: ${error.message}`)
    return result
  }
}

// Runs the script `prepare` ahead of the page's own, and gives `play` the tab. It fails if the page
// throws or logs an error.
export async function withPage(prepare, play) {
  const server = await serve(process.env.SITE)
  const profile = mkdtempSync(join(tmpdir(), "doorbell-"))
  const chromium = spawn(process.env.CHROME_PATH ?? process.env.CHROME ?? "chromium", [
    "--headless",
    "--remote-debugging-pipe",
    "--disable-background-networking",
    "--mute-audio",
    "--autoplay-policy=document-user-activation-required",
    `--user-data-dir=${profile}`,
    ...(process.env.STET_NO_BROWSER_SANDBOX === "1" ? ["--no-sandbox"] : []),
  ], {
    stdio: ["ignore", "ignore", "ignore", "pipe", "pipe"],
    env: { ...process.env, TMPDIR: profile },
    detached: true,
  })

  const errors = []
  const send = connect(chromium, ({ method, params }) => {
    if (method === "Runtime.exceptionThrown") errors.push(params)
    if (method === "Runtime.consoleAPICalled" && params.type === "error") errors.push(params)
  })

  const closed = once(chromium, "close")
  try {
    const { targetId } = await send("Target.createTarget", { url: "about:blank" })
    const { sessionId } = await send("Target.attachToTarget", { targetId, flatten: true })
    const tab = new Tab((method, params) => send(method, params, sessionId))
    await tab.open(`http://127.0.0.1:${server.address().port}/`, prepare)
    await play(tab)
    if (errors.length > 0) throw new Error(`The page had errors: ${JSON.stringify(errors)}`)
  } finally {
    server.close()

    // The whole group has to go, or its helpers would write to the profile as it's being removed.
    process.kill(-chromium.pid, "SIGKILL")
    await closed
    await rm(profile, { recursive: true, force: true, maxRetries: 10 })
  }
}

class Tab {
  constructor(send) { this.send = send }

  async open(url, prepare) {
    await this.send("Page.enable")
    await this.send("Runtime.enable")
    await this.send("Page.addScriptToEvaluateOnNewDocument", { source: prepare })
    await this.send("Page.navigate", { url })
    await this.until(`document.querySelector(".square")`)
  }

  async visit(query, condition) {
    const url = await this.evaluate(`document.body.replaceChildren(), location.origin + "/${query}"`)
    await this.send("Page.navigate", { url })
    await this.until(condition)
  }

  async press(...keys) {
    for (const key of keys) {
      for (const type of ["keyDown", "keyUp"]) await this.send("Input.dispatchKeyEvent", { type, key })
    }
  }

  async evaluate(expression, userGesture = false) {
    const { result, exceptionDetails } = await this.send("Runtime.evaluate", {
      expression, userGesture, awaitPromise: true, returnByValue: true,
    })

    if (exceptionDetails) throw new Error(`${expression}: ${result.description}`)
    return result.value
  }

  // The time allowed is only there to end a test that has failed.
  async until(condition) {
    const deadline = Date.now() + 30_000
    while (!await this.evaluate(`Boolean(${condition})`)) {
      if (Date.now() > deadline) throw new Error(`This never came true: ${condition}`)
      await new Promise(resume => setTimeout(resume, 20))
    }
  }

  // The browser takes this for a person's click, so it allows sound.
  click(label) {
    return this.evaluate(`document.querySelector('[aria-label="${label}"]').click()`, true)
  }
}
