#!/usr/bin/env node
// One tab imports a large file while another saves. A browser doesn't tell a busy tab what others
// have saved, which the simulated one doesn't copy.
import assert from "node:assert/strict"
import { setTimeout as sleep } from "node:timers/promises"
import { inBrowser } from "./support/chromium.mjs"

// Six readings of each of the caps c0 to c999.
const season = Array.from({ length: 6000 }, (_, row) => {
  const day = row % 6 + 1
  return `c${Math.floor(row / 6)},2026-12-0${day} 08:00,${day * 10}`
})

async function openTwoWithEve(browser) {
  const first = await browser.openTab()
  await first.importRows(["Eve,2027-01-05 08:00,60"])
  await first.waitFor("Imported 1 new reading.")
  const second = await browser.openTab()
  await second.type("Mushroom", "Eve")
  return [first, second]
}

// The tab is slowed down, so that its import takes seconds on any machine.
async function duringImport(tab, meanwhile) {
  await tab.send("Emulation.setCPUThrottlingRate", { rate: 20 })
  await tab.importRows(season)
  await sleep(1000)
  await meanwhile()
  await tab.send("Emulation.setCPUThrottlingRate", { rate: 1 })
  await tab.waitFor("Imported 6,000 new readings.")
}

async function record(tab, name, width) {
  await tab.type("Mushroom", name)
  await tab.type("Cap (mm)", width)
  await tab.run(() => document.querySelector(".reading-form").requestSubmit())
  await tab.waitFor(`Recorded ${width} mm`)
}

async function pick(tab, weight) {
  await tab.click("Pick")
  await tab.type("Weight", weight)
  await tab.click("Save")
  await tab.waitFor(`${weight} g.`)
}

// What a reload finds: how many of the season's readings, and every other mushroom in full.
async function reloaded(tab) {
  await tab.load()
  const { mushrooms } = JSON.parse(await tab.run(() => localStorage["stet-account/:unsent/patch"]))
  const isSeasons = mushroom => /^c\d+$/.test(mushroom.name)
  return {
    imported: mushrooms.filter(isSeasons).flatMap(it => it.readings).length,
    others: mushrooms.filter(it => !isSeasons(it)).map(({ name, readings, pick }) =>
      `${name}: ${readings.map(it => it.width).join(" ")}${pick ? `, ${pick.weight} g` : ""}`),
  }
}

for (const [what, save, eve] of [
  ["reading", tab => record(tab, "Eve", "70"), "Eve: 60 70"],
  ["pick", tab => pick(tab, "55"), "Eve: 60, 55 g"],
]) {
  await inBrowser(`an import keeps a ${what} that another tab saves a second later`, async browser => {
    const [first, second] = await openTwoWithEve(browser)
    await duringImport(first, () => save(second))
    for (const tab of [first, second]) {
      assert.deepEqual(await reloaded(tab), { imported: 6000, others: [eve] })
    }
  })
}

await inBrowser("whatever either tab confirms during an import is there afterward", async browser => {
  const [first, second] = await openTwoWithEve(browser)
  await first.type("Mushroom", "Own")
  await first.type("Cap (mm)", "9")
  await duringImport(first, async () => {
    await record(second, "Eve", "70")

    // The busy tab gets this key as soon as it's free, before it has heard of that reading.
    const pressed = first.send("Input.dispatchKeyEvent", { type: "keyDown", key: "Enter", text: "\r" })
    await pick(second, "55")
    await second.click("Rename")
    await second.type("New name", "Eva")
    await second.click("Save")
    await record(second, "Gone", "5")
    await second.click("Erase")
    await second.importRows(["Fay,2027-01-06 08:00,12"])
    await second.waitFor("Imported 1 new reading.")
    await pressed
  })

  const [refusal, confirmation] = await first.texts(".reading-form > p")
  assert.ok(refusal || confirmation, "The first tab's reading got no answer.")
  const { imported, others } = await reloaded(first)
  assert.equal(imported, 6000)
  assert.deepEqual(others.sort(), ["Eva: 60 70, 55 g", "Fay: 12", ...confirmation ? ["Own: 9"] : []])
})
