// Drives the built site in a real Chromium, for what page tests can't show: tabs that run at the
// same moment, and a graphics process that dies. As in those tests, the clock starts at 9:00 UTC on
// March 1, 2027.
import { spawn } from "node:child_process"
import { once } from "node:events"
import { mkdtemp, readFile, rm } from "node:fs/promises"
import { createServer } from "node:http"
import { tmpdir } from "node:os"
import { extname, join } from "node:path"
import { setTimeout as sleep } from "node:timers/promises"

const chromium = process.env.CHROME_PATH ?? process.env.CHROME ?? "chromium"
const clockShift = Date.parse("2027-03-01T09:00Z") - Date.now()
const longestRun = 240_000

// Runs `steps` in a browser that has nothing saved.
export async function inBrowser(title, steps) {
  const server = createServer(serveSite).listen(0, "127.0.0.1")
  await once(server, "listening")
  const profile = await mkdtemp(join(tmpdir(), "mushrooms-"))
  const flags = ["--headless", "--no-sandbox", "--remote-debugging-pipe", "--window-size=1280,1000",
    `--user-data-dir=${profile}`]
  const child = spawn(chromium, flags, {
    stdio: ["ignore", "ignore", "ignore", "pipe", "pipe"],
    env: { ...process.env, TZ: "UTC" },
    timeout: longestRun,
  })
  const [send, closed] = [connect(child), once(child, "close")]
  const address = `http://127.0.0.1:${server.address().port}/`
  try {
    await steps({ send, openTab: () => openTab(send, address) })
    console.log(`ok: ${title}`)
  } catch (error) {
    console.error(`FAILED: ${title}\n${error.message}`)
    process.exitCode = 1
  }

  send("Browser.close").catch(() => {})
  await closed
  server.close()
  await rm(profile, { recursive: true, force: true, maxRetries: 5 })
}

export async function becomesTrue(seconds, condition) {
  for (const end = Date.now() + seconds * 1000; Date.now() < end; await sleep(50)) {
    if (await condition()) return true
  }

  return false
}

async function serveSite(request, response) {
  const path = request.url === "/" ? "index.html" : request.url
  const type = extname(path) === ".js" ? "text/javascript" : "text/html"
  const body = await readFile(join(process.env.SITE, path)).catch(() => null)
  response.writeHead(body ? 200 : 404, { "content-type": type }).end(body)
}

// Returns a function that sends a DevTools command, and waits for its answer.
function connect(child) {
  const waiting = new Map()
  let lastId = 0, unread = ""
  child.stdio[4].setEncoding("utf8").on("data", text => {
    const messages = (unread + text).split("\0")
    unread = messages.pop()
    for (const message of messages.map(it => JSON.parse(it))) waiting.get(message.id)?.(message)
  })

  return async (method, params = {}, sessionId) => {
    const answered = new Promise(resolve => waiting.set(++lastId, resolve))
    child.stdio[3].write(JSON.stringify({ id: lastId, method, params, sessionId }) + "\0")
    const { result, error } = await answered
    if (error) throw new Error(`${method}: ${error.message}`)
    return result
  }
}

async function openTab(sendToBrowser, address) {
  const { targetId } = await sendToBrowser("Target.createTarget", { url: "", newWindow: true })
  const { sessionId } = await sendToBrowser("Target.attachToTarget", { targetId, flatten: true })
  const send = (method, params) => sendToBrowser(method, params, sessionId)

  // Calls a function in the page.
  async function run(code, ...given) {
    const expression = `(${code})(...${JSON.stringify(given)})`
    const answer = await send("Runtime.evaluate", { expression, returnByValue: true })
    if (answer.exceptionDetails) throw new Error(`${answer.result.description}\nfor ${given}`)
    return answer.result.value
  }

  async function waitFor(words) {
    const shows = () => run(words => document.body?.innerText.includes(words), words)
    if (!await becomesTrue(120, shows)) throw new Error(`The page never said "${words}".`)
  }

  async function load() {
    await send("Page.navigate", { url: address })
    await waitFor("Mushrooms of One Age")
  }

  const click = label => run(label => [...document.querySelectorAll("button, label")]
    .find(it => (it.ariaLabel ?? it.innerText.trim()) === label).click(), label)

  async function type(label, text) {
    await run(label => [...document.querySelectorAll("label")]
      .find(it => it.innerText.startsWith(label)).querySelector("input").select(), label)
    await send("Input.insertText", { text })
  }

  const importRows = rows => run(rows => {
    const [field, chosen] = [document.querySelector("input[type=file]"), new DataTransfer()]
    chosen.items.add(new File(["mushroom,time,width_mm\n", rows.join("\n")], "log.csv"))
    field.files = chosen.files
    field.dispatchEvent(new Event("change", { bubbles: true }))
  }, rows)

  const texts = selector =>
    run(selector => [...document.querySelectorAll(selector)].map(it => it.innerText), selector)

  await send("Page.enable")
  await send("Page.addScriptToEvaluateOnNewDocument", {
    source: `{ const now = Date.now; Date.now = () => now() + ${clockShift} }`,
  })
  await load()
  return { send, run, waitFor, load, click, type, importRows, texts }
}
