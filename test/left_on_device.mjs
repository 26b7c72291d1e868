#!/usr/bin/env node
// Has Anil complain in Chromium, sign out and close it, and fails if any file in its profile has
// something that he entered. Stet's page tests can't see those files. It's skipped without Chromium.
import assert from "node:assert/strict"
import { spawn, spawnSync } from "node:child_process"
import { once } from "node:events"
import fs from "node:fs"
import os from "node:os"
import path from "node:path"
import { setTimeout as sleep } from "node:timers/promises"

const site = `http://127.0.0.1:${process.env.PORT}`
const password = "a-long-password"
const plate = "MH 31 CB 1001"
const sharma = { phone: "9822011111", name: "Sharma Roadlines", town: "Nagpur" }
const lastWeek = new Date(Date.now() - 7 * 86_400_000).toISOString().slice(0, 10)

if (spawnSync("chromium", ["--version"]).status !== 0) {
  fs.writeFileSync(process.env.SKIP_FILE, "there's no Chromium")
  process.exit(0)
}

const work = fs.mkdtempSync(path.join(os.tmpdir(), "left-on-device-"))
const profile = path.join(work, "profile")
const children = []
process.on("exit", () => {
  for (const child of children) child.kill("SIGKILL")
  spawnSync("rm", ["-rf", work])
})
setTimeout(() => assert.fail("this took over five minutes"), 300_000)

async function until(what, look) {
  for (const end = Date.now() + 60_000; Date.now() < end; await sleep(50)) {
    const found = await look()
    if (found) return found
  }
  assert.fail(`gave up waiting for ${what}`)
}

// ## The server

let log = ""

async function startServer() {
  const env = { DATA: path.join(work, "data"), SMTP: "log", ADMIN_EMAIL: "secretary@example.com", ADMIN_PASSWORD: password }
  const server = spawn(process.env.PROGRAM, { env: { ...process.env, ...env } })
  children.push(server)
  for (const stream of [server.stdout, server.stderr]) stream.on("data", (text) => (log += text))
  await until("the server", () => fetch(`${site}/healthz`).then((reply) => reply.ok, () => false))
}

// Returns a function that makes calls, and keeps its session.
function client() {
  let cookie = ""
  return async (name, args = {}) => {
    const headers = { "content-type": "application/json", origin: site, cookie }
    const reply = await fetch(`${site}/_calls/${name}`, { method: "POST", headers, body: JSON.stringify(args) })
    const text = await reply.text()
    assert(reply.ok, `${name}: ${text}`)
    cookie = reply.headers.getSetCookie().map((line) => line.split(";")[0]).join("; ") || cookie
    return text && JSON.parse(text)
  }
}

async function enrol(secretary, login, name, card, truck) {
  const owner = client()
  const joining = { name, email: `${login}@example.com`, password }
  log = ""
  await owner("account/join", { ...joining, code: null })
  const [, code] = await until("a code", () => log.match(/mail: +(\w{4}-\w{4}-\w{4})$/m))
  await owner("account/join", { ...joining, code })
  await owner("roll/apply", { application: { name, card, truck, contact: { phone: `970000000${card}`, town: "Wardha" } } })
  const [waiting] = await secretary("roll/applications")
  await secretary("roll/enrol", { seen: waiting.submitted })
  const details = { happened_on: lastWeek, truck, route: "Nagpur to Pune", amount: 12_000, story: "Unpaid." }
  await owner("complaints/file", { broker: { listed: sharma.phone }, heading: "unpaid_balance", details })
}

async function matchThreeOwners() {
  const secretary = client()
  await secretary("account/sign_in", { email: "secretary@example.com", password })
  await secretary("brokers/add", { broker: sharma })
  await enrol(secretary, "anil", "Anil Deshmukh", 1, plate)
  await enrol(secretary, "gurpreet", "Gurpreet Singh", 2, "MH 31 CB 1002")
  await enrol(secretary, "ramesh", "Ramesh Yadav", 3, "MH 31 CB 1003")
}

// ## The browser

let lastNumber = 7_305_918_000, lastYear = 1900

async function openBrowser() {
  const flags = ["--headless", "--no-sandbox", "--remote-debugging-pipe", "--lang=en-US", "--window-size=1200,1600", "--disable-background-networking", "--disable-component-update", `--user-data-dir=${profile}`]
  const browser = spawn("chromium", [...flags, "about:blank"], { stdio: ["ignore", "ignore", "ignore", "pipe", "pipe"] })
  children.push(browser)

  const waiting = new Map()
  let unread = "", lastId = 0, sessionId
  browser.stdio[4].setEncoding("utf8").on("data", (text) => {
    const messages = (unread + text).split("\0")
    unread = messages.pop()
    for (const message of messages.map((it) => JSON.parse(it))) waiting.get(message.id)?.(message.result)
  })

  const send = (method, params = {}) => new Promise((resolve) => {
    waiting.set(++lastId, resolve)
    browser.stdio[3].write(`${JSON.stringify({ id: lastId, sessionId, method, params })}\0`)
  })

  const { targetId } = await until("a tab", async () => (await send("Target.getTargets")).targetInfos.find((it) => it.type === "page"))
  sessionId = (await send("Target.attachToTarget", { targetId, flatten: true })).sessionId
  await send("Page.navigate", { url: site })

  // This gives nothing while a page is loading.
  const run = async (expression) => (await send("Runtime.evaluate", { expression, returnByValue: true }))?.result.value
  const control = (label) => `[...document.querySelectorAll("a, button, input, textarea, [role=option]")].find((it) =>
    (it.ariaLabel ?? (it.labels?.[0] ?? it).textContent).trim() === ${JSON.stringify(label)})`

  const press = async (keys) => {
    for (const key of keys) await send("Input.dispatchKeyEvent", { type: "keyDown", key, text: key })
  }

  // Chromium keeps only what a person has entered, so these are real clicks and keys.
  const tab = {
    async click(label) {
      const [x, y] = await until(label, () => run(`{
        const found = ${control(label)}
        found?.scrollIntoView({ block: "center" })
        const box = found?.getBoundingClientRect()
        const spot = box && [box.x + 15, box.y + box.height / 2]
        spot && found.contains(document.elementFromPoint(...spot)) && spot
      }`))
      for (const type of ["mousePressed", "mouseReleased"]) {
        await send("Input.dispatchMouseEvent", { type, x, y, button: "left", clickCount: 1 })
      }
    },
    async type(label, text) {
      await until(label, () => run(`{ const found = ${control(label)}; found?.focus(); found?.select(); !!found }`))
      await press(text)
    },

    // Types a new number into each field on the screen, whichever there are, and returns their values.
    async fillEveryField() {
      const fields = `[...document.querySelectorAll("input:not([type=hidden], [type=radio], [type=checkbox]), textarea, select")]`
      const count = await until("a form", () => run(`${fields}.length`))
      const values = []
      for (let i = 0; i < count; i++) {
        const type = await run(`{ const field = ${fields}[${i}]; field.focus(); field.select?.(); field.type }`)
        await press(type === "date" ? `0102${++lastYear}` : `${++lastNumber}`)
        values.push(await run(`${fields}[${i}].value`))
      }
      assert(values.every((value) => value.length >= 10), `a field didn't take what was typed: ${values}`)
      return values
    },
    run,
    shows: (text) => until(text, () => run(`document.body.innerText.includes(${JSON.stringify(text)})`)),

    // Chromium takes a copy of a form about a second after it's changed.
    pause: () => sleep(1_500),
    async close() {
      sessionId = undefined
      send("Browser.close")
      await once(browser, "exit")
    },
  }

  await tab.type("Email", "anil@example.com")
  await tab.type("Password", password)
  await tab.click("Sign in")
  await tab.click("My complaints")
  await tab.shows("Nobody else can see a sealed complaint")
  return tab
}

function filesThatHave(text) {
  return fs.readdirSync(profile, { recursive: true }).filter((name) => {
    const file = path.join(profile, name)
    if (!fs.lstatSync(file, { throwIfNoEntry: false })?.isFile()) return false
    const bytes = fs.readFileSync(file)
    return bytes.includes(text) || bytes.includes(Buffer.from(text, "utf16le"))
  })
}

function findAll(texts) {
  return [...new Set(texts)].flatMap((text) => filesThatHave(text).map((name) => `"${text}" is in ${name}`))
}

// ## What Anil does

await startServer()
await matchThreeOwners()
const stories = ["Sharma kept my truck four days, LR 7741.", "Five days, LR 7742.", "Never sent, LR 7743."]
const [year, month, day] = lastWeek.split("-")

let tab = await openBrowser()
await tab.click("New complaint")
await tab.type("Broker", "sharma")
await tab.click("Sharma Roadlines, Nagpur, 9822011111")
await tab.click("Unpaid waiting time")
await tab.type("When it happened", `${month}${day}${year}`)
await tab.type("Route", "Raipur to Surat")
await tab.type("What happened", stories[0])
await tab.pause()
await tab.click("Seal and file")
await tab.shows("Your complaint is sealed.")

await tab.click("Change complaint 2, about Sharma Roadlines")
await tab.type("What happened", stories[1])
await tab.pause()
await tab.click("Save")
await tab.shows(stories[1])

await tab.click("New complaint")
await tab.type("What happened", stories[2])
await tab.pause()
await tab.click("Sign out")
await tab.shows("Members only")
await tab.close()

assert(filesThatHave("/complaints/new").some((name) => name.includes("Sessions")), "Chromium wrote no session file")
const left = findAll([...stories, plate])

tab = await openBrowser()
await tab.shows(stories[1])

// He then fills in each form that's about a complaint, and abandons it in each way.
const forms = [
  ["New complaint", "Bounced cheque"],
  ["New complaint", "The broker isn't on the union's list"],
  ["Change complaint 2, about Sharma Roadlines"],
  ["Record a payment on complaint 1"],
]

const waysOut = [
  () => tab.click("Cancel"),
  () => tab.run("history.back()"),
  () => tab.run(`location.assign("/brokers")`),
]

const entered = []
for (const clicks of forms) {
  for (const leave of waysOut) {
    for (const label of clicks) await tab.click(label)
    entered.push(...(await tab.fillEveryField()))
    await tab.pause()
    await leave()
    await until("the form to go", () => tab.run(`!!document.querySelector("nav") && !document.querySelector("form")`))
    await tab.click("Three Owners")
    await tab.shows("At least three owners stand behind")
    await tab.click("My complaints")
    await tab.shows(stories[1])
  }
}

await tab.click("Sign out")
await tab.shows("Members only")
await tab.close()

// A date or a choice isn't saved as it's written, so those are known by their fields' names.
const named = findAll(["happened_on", "received_on", "heading"]).filter((it) => it.includes("Sessions"))
assert.deepEqual([...left, ...findAll(entered), ...named], [])
process.exit(0)
