#!/usr/bin/env node
// A canvas is wiped when the browser restarts its graphics, and the page has to paint it again.
import assert from "node:assert/strict"
import { setTimeout as sleep } from "node:timers/promises"
import { becomesTrue, inBrowser } from "./support/chromium.mjs"

const rowsOf = (name, widths) => widths.map((width, place) =>
  `${name},${new Date(Date.UTC(2027, 1, 1, place * 10)).toISOString()},${width}`)

async function openAnnAndBo(browser) {
  const tab = await browser.openTab()
  await tab.importRows([...rowsOf("Ann", [8, 20, 40, 60]), ...rowsOf("Bo", [4, 10, 20, 30, 36])])
  await tab.waitFor("Imported 9 new readings.")
  await tab.click("Dismiss")
  return tab
}

async function pauseAt(tab, share) {
  await tab.run(share => {
    const slider = document.querySelector(".transport input")
    slider.value = +slider.min + (slider.max - slider.min) * share
    slider.dispatchEvent(new Event("input", { bubbles: true }))
  }, share)
}

// This doesn't read the canvases, since that can change where the browser keeps them.
async function screenshot(tab) { return (await tab.send("Page.captureScreenshot")).data }

async function stillScreenshot(tab) {
  for (let last; ; await sleep(500)) {
    const now = await screenshot(tab)
    if (now === last) return now
    last = now
  }
}

async function expectSameAfterRestart(browser, tab) {
  // The browser's own controls don't come back to the very pixel, so only the canvases are shown.
  await tab.run(() => {
    document.body.style.visibility = "hidden"
    for (const canvas of document.querySelectorAll("canvas")) canvas.style.visibility = "visible"
  })

  const before = await stillScreenshot(tab)
  await tab.run(() => {
    window.wasLost = false
    addEventListener("contextlost", () => { window.wasLost = true }, { capture: true })
  })
  await browser.send("Browser.crashGpuProcess")
  assert.ok(await becomesTrue(30, () => tab.run(() => window.wasLost)), "No canvas was lost.")
  const isBack = await becomesTrue(10, async () => await screenshot(tab) === before)
  assert.ok(isBack, "The pictures don't look as they did.")
}

await inBrowser("the pictures come back after the graphics restart", async browser => {
  const tab = await openAnnAndBo(browser)
  await pauseAt(tab, 0.4)
  await expectSameAfterRestart(browser, tab)
})

await inBrowser("so does every canvas, at one age and after a second restart", async browser => {
  const tab = await openAnnAndBo(browser)
  await tab.click("All one age")
  await sleep(2000)
  for (const share of [0.3, 0.7]) {
    await pauseAt(tab, share)
    await expectSameAfterRestart(browser, tab)
  }
})

await inBrowser("so do the woods of an empty patch", async browser => {
  const tab = await browser.openTab()
  await tab.click("Start my own patch")
  await expectSameAfterRestart(browser, tab)
})
