#!/usr/bin/env node
// Goes to another tab in the middle of an entry. A page test can only hide a tab, which doesn't take
// the focus from its field as a browser does.
import assert from "node:assert/strict"
import { open_browser, stop } from "./lib/chromium.mjs"

async function test(title, run) {
  try {
    await run()
  } catch (failure) {
    console.log(`failed: ${title}\n${failure.message}`)
    process.exitCode = 1
  }
}

async function new_order(typed) {
  const tab = await open_browser()
  await tab.click("New order")
  await tab.click("Quantity A")
  await tab.type(typed)
  return tab
}

const row_a = tab => Promise.all(["Quantity A", "Board A", "Length A"].map(it => tab.value(it)))
const total = async tab => (await tab.texts(".grand-total"))[0]

await test("a length carries on after another tab", async () => {
  const tab = await new_order("2\noak\n3 ft 7")
  await tab.look_away()
  await tab.type(" 5/8\n")
  assert.deepEqual(await row_a(tab), ["2", "1x10 Oak", "3 ft 7 5/8"])
  assert.equal(await total(tab), "Total $63.28")
})

await test("a quantity carries on after another tab", async () => {
  const tab = await new_order("1")
  await tab.look_away()
  await tab.type("2\noak\n30\n")
  assert.deepEqual(await row_a(tab), ["12", "1x10 Oak", "30"])
  assert.equal(await total(tab), "Total $255.26")
})

await test("a leftover's length carries on after another tab", async () => {
  const tab = await open_browser()
  await tab.click("Stock")
  await tab.click("Length of leftover #5")
  await tab.type("2 ft 3")
  await tab.look_away()
  await tab.type(" 1/2\n")
  assert.equal(await tab.value("Length of leftover #5"), "2 ft 3 1/2 in")
  assert.deepEqual(await tab.texts("[aria-label='1x10 Oak'] .rack li"), ["#5 $10.31"])
  assert.deepEqual(await tab.texts(".toast"), [])
})

// Each is spoiled if a part of it is tidied, refused or saved as though it were the whole.
const entries = { numeric: "12", decimal: ".25", combobox: "2x4 t" }

for (const [screen, within] of [
  ["Counter", "[aria-label=Order] :is(header, tbody tr:first-child)"],
  ["Orders", "main"],
  ["Stock", ":is([aria-label='1x10 Oak'], .new-lumber)"],
  ["Settings", "main"],
]) {
  await test(`in ${screen}, every field ends up as it would have without a look away`, async () => {
    const [steady, restless] = [await open_browser(), await open_browser()]
    for (const tab of [steady, restless]) {
      // So that Orders has a sale to search for.
      if (screen == "Orders") for (const it of ["Send to saw", "Send it", "Close"]) await tab.click(it)
      await tab.click(screen)
    }

    const fields = await steady.fields(within)
    assert.notEqual(fields.length, 0)
    for (const [at, [label, kind]] of fields.entries()) {
      const outcomes = []
      for (const tab of [steady, restless]) {
        await tab.click(label)
        await tab.press_ctrl("a")
        const before = await tab.saved()
        for (const key of entries[kind] ?? "1 1/16") {
          await tab.press(key)
          if (tab == restless) await tab.look_away()
        }

        // Only the order is saved early, in case the page is closed.
        if (screen != "Counter") assert.equal(await tab.saved(), before, `${label} was saved early`)
        const typed = await tab.value(label)
        await tab.press(at % 2 ? "Enter" : "Tab")
        const saved = JSON.parse(await tab.saved() ?? "{}")
        outcomes.push([label, typed, await tab.value(label), saved.order, saved.yard])
      }

      assert.deepEqual(outcomes[1], outcomes[0])
    }
  })
}

await test("a setting is taken when it's left for another screen", async () => {
  const tab = await new_order("2\noak\n70\n")
  for (const it of ["Settings", "Sales tax, %"]) await tab.click(it)
  await tab.press_ctrl("a")
  await tab.type("10")
  await tab.look_away()
  await tab.click("Counter")
  assert.equal(await total(tab), "Total $128.70")
})

await test("Ctrl+Z still takes back just the typing", async () => {
  const tab = await new_order("2\noak\n70\n3")
  await tab.look_away()
  await tab.press_ctrl("z")
  await tab.click("Customer")
  assert.deepEqual([await tab.value("Length A"), await tab.value("Quantity B")], ["70", ""])
  assert.deepEqual(await tab.texts(".cut-list .mark"), ["A", "B"])
})

await test("Enter still picks the first type that's listed", async () => {
  const tab = await new_order("2\n2x4")
  await tab.look_away()
  await tab.press("Enter")
  assert.equal(await tab.value("Board A"), "2x4 Fir")
})

await test("a cell that's moved to is selected, and stays so", async () => {
  const tab = await new_order("2\noak\n70\n")
  await tab.look_away()
  await tab.click("Length A")
  await tab.look_away()
  await tab.type("30\n")
  assert.equal(await tab.value("Length A"), "30")
})

await test("what's typed is saved if the page is closed, in front or from behind", async () => {
  for (const is_behind of [false, true]) {
    const tab = await new_order("2\noak\n70")
    if (is_behind) await tab.open_beside()
    await tab.close()
    assert.deepEqual(await row_a(await tab.open_beside()), ["2", "1x10 Oak", "70"])
  }
})

await test("a cell that another tab has changed is typed over, and not added to", async () => {
  const tab = await new_order("1")
  const other = await tab.open_beside()
  await other.click("Quantity A")
  await other.type("3\n")
  await tab.come_back()
  assert.equal(await tab.value("Quantity A"), "3")
  await tab.type("4\n")
  assert.equal(await tab.value("Quantity A"), "4")
})

await test("the rest of an entry doesn't go to an order that another tab has brought", async () => {
  const tab = await new_order("2\noak\n3 ft 7")
  const other = await tab.open_beside()
  for (const it of ["Orders", "Resume 1001"]) await other.click(it)
  await tab.come_back()
  await tab.type(" 5/8\n")
  assert.deepEqual(await row_a(tab), ["2", "1x10 Oak", "4 ft"])
  for (const it of ["Orders", "Resume 1002"]) await tab.click(it)
  assert.deepEqual(await row_a(tab), ["2", "1x10 Oak", "3 ft 7"])
})

await test("the first cell that's moved to in such an order is selected", async () => {
  const tab = await new_order("2")
  const other = await tab.open_beside()
  for (const it of ["Orders", "Resume 1001"]) await other.click(it)
  await tab.come_back()
  await tab.click("Quantity A")
  await tab.type("3\n")
  assert.equal(await tab.value("Quantity A"), "3")
})

await stop()
