#!/usr/bin/env node
// An order of 150 rows takes seconds to get its offers, and would take minutes in a page test.
import assert from "node:assert/strict"
import { open_browser, stop } from "./lib/chromium.mjs"

const tab = await open_browser()
await tab.click("New order")
await tab.click("Quantity A")
const row = i => `${1 + i % 4}\t2x4 Fir\t${14 + 37 * i % 71} ${1 + i % 7}/8\r\n`
await tab.paste(Array.from({ length: 150 }, (_, i) => row(i)).join(""))
assert.deepEqual(await tab.texts(".grand-total"), ["Total $1,175.07"])

const bar = `document.querySelector(".to-offers")?.textContent`
for (const it of ["Orders", "Resume 1001"]) await tab.click(it)
await tab.until(`${bar} == "Could save $58.00"`)

// From here on, every amount that's offered is noted, however briefly it shows.
await tab.click("Orders")
await tab.read(`{
  window.offered = new Set()
  new MutationObserver(() => {
    for (const it of document.querySelectorAll(".to-offers, .offer:first-child h3")) {
      offered.add(it.textContent.match(/[$][0-9.]+/)[0])
    }
  }).observe(document.body, { subtree: true, childList: true, characterData: true })
}`)
await tab.click("Resume 1002")
await tab.until(`${bar} == "Could save $1.20"`)
const offered = await tab.read(`[...offered]`)
await stop()
assert.deepEqual(offered, ["$1.20"])
