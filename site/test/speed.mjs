#!/usr/bin/env node
// Times the built page on the slowest tables that are known. Each answer has two seconds.
import assert from "node:assert/strict"
import { test } from "node:test"
import { crc32 } from "node:zlib"
import { withPage } from "./chromium.mjs"

const textOf = selector => `document.querySelector("${selector}")?.textContent`

async function openDraft(tab, table) {
  const rows = table.split(" ")
  const chimes = rows.flatMap((digits, row) => {
    return [...digits].flatMap((digit, place) => digit === "." ? [] : [[{ row, place }, +digit]])
  })

  const draft = JSON.stringify({ rows: rows.length, sheet: { chimes } })
  await tab.evaluate(`localStorage.setItem("draft", '${draft}')`)
  await tab.visit("?door=draft", `document.querySelector(".composer")`)
}

async function inTime(context, what, work) {
  const start = performance.now()
  await work()
  const time = Math.round(performance.now() - start)
  context.diagnostic(`${what}: ${time} ms`)
  assert.ok(time < 2000, `${what} took ${time} ms`)
}

function press(context, tab, label, condition) {
  return inTime(context, label, async () => {
    const buttons = `[...document.querySelectorAll("button")]`
    await tab.evaluate(`${buttons}.find(it => it.textContent === "${label}").click()`)
    await tab.until(condition)
  })
}

test("Bring it home gives up in time", context => withPage("", async tab => {
  for (const table of [
    "12345 ..... ..... ..... ..... ..... ..... ..... ..... 21345 12... 12354 12345",
    "12345 ..... ..... ..... ..... ..5.. ..5.. ..5.. ..5.. ..5.. ..... ..... 12345",
    "12345 ..... ..... ..... .1... ..4.. ..4.. ..4.. ..4.. ..4.. ..... ..... 12345",
    "12345 ..3.. ..... ..1.. ..... 31... ..... 3.... ..2.. 1.... ..2.. ..... 12345",
  ]) {
    await openDraft(tab, table)
    const isRefused = `${textOf(".standing")} === "No table fits these chimes."`
    await press(context, tab, "Bring it home", isRefused)
  }
}))

test("thirteen rows are filled, judged and made ready in time", context => withPage("", async tab => {
  for (const table of [
    "12345 ..... ..... ..... ..... ..... ..... ..... ..... ..... ..... ..... 12345",
    "12345 21354 12354 21345 21435 24153 42153 41235 41253 14235 14253 ..... 12345",
    "12345 21345 12435 14253 41235 14325 13452 13425 31245 13254 12354 ..... 12345",
  ]) {
    await openDraft(tab, table)
    await press(context, tab, "Bring it home", `!document.querySelector(".gap")`)
    await press(context, tab, "Choose the clues", textOf(".verdict"))
    await press(context, tab, "Show enough", `${textOf(".verdict")} === "Ready to send."`)
    await press(context, tab, "Send it", textOf("dialog a"))
    const query = await tab.evaluate(`document.querySelector("dialog a").search`)
    await inTime(context, "Opening it", () => tab.visit(query, textOf(".gap") + ` === ""`))
  }
}))

test("a link with nothing to go on is refused in time", context => withPage("", async tab => {
  const ones = Array.from({ length: 12 }, (_, at) => `x${at + 1}`).join("-")
  for (const clues of ["", ones, "r1-r2-r3-r4-r5", Array(1000).fill("xx12").join("-")]) {
    const body = `12345${"-00000".repeat(11)}-12345.${clues}.`
    const query = `?friend=${body}.${crc32(body).toString(16).padStart(8, "0")}`
    await inTime(context, "Refusing it", () => tab.visit(query, textOf(".bad-link")))
  }
}))
