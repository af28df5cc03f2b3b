#!/usr/bin/env node
// Goes to another tab in the middle of an entry. A page test can only hide a tab, which doesn't take
// the focus from its field as a browser does.
import assert from "node:assert/strict"
import { open_browser, stop } from "./lib/chromium.mjs"

async function test(title, run) {
  try {
    await run()
  } catch (failure) {
    console.log(`failed: ${title}\n${failure.message}`)
    process.exitCode = 1
  }
}

async function new_order(typed) {
  const tab = await open_browser()
  await tab.click("New order")
  await tab.click("Quantity A")
  await tab.type(typed)
  return tab
}

const row_a = tab => Promise.all(["Quantity A", "Board A", "Length A"].map(it => tab.value(it)))
const total = async tab => (await tab.texts(".grand-total"))[0]

await test("a length carries on after another tab", async () => {
  const tab = await new_order("2\noak\n3 ft 7")
  await tab.look_away()
  await tab.type(" 5/8\n")
  assert.deepEqual(await row_a(tab), ["2", "1x10 Oak", "3 ft 7 5/8"])
  assert.equal(await total(tab), "Total $63.28")
})

await test("a quantity carries on after another tab", async () => {
  const tab = await new_order("1")
  await tab.look_away()
  await tab.type("2\noak\n30\n")
  assert.deepEqual(await row_a(tab), ["12", "1x10 Oak", "30"])
  assert.equal(await total(tab), "Total $255.26")
})

await test("a leftover's length carries on after another tab", async () => {
  const tab = await open_browser()
  await tab.click("Stock")
  await tab.click("Length of leftover #5")
  await tab.type("2 ft 3")
  await tab.look_away()
  await tab.type(" 1/2\n")
  assert.equal(await tab.value("Length of leftover #5"), "2 ft 3 1/2 in")
  assert.deepEqual(await tab.texts("[aria-label='1x10 Oak'] .rack li"), ["#5 $10.31"])
  assert.deepEqual(await tab.texts(".toast"), [])
})

await stop()
