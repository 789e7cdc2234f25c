#!/usr/bin/env node
// A page test can't have the browser lose its canvases, so this ends Chromium's graphics process.
import assert from "node:assert/strict"
import { setTimeout as sleep } from "node:timers/promises"
import { play } from "./lib/chromium.mjs"

const press = (tab, selector) => tab.run(selector => document.querySelector(selector).click(), selector)

const pictures = (tab, selector) =>
  tab.run(selector => [...document.querySelectorAll(selector)].map(it => it.toDataURL()), selector)

async function expect_to_come_back(tab, selector, count) {
  await sleep(1000)
  const before = await pictures(tab, selector)
  assert.equal(before.length, count)
  await tab.run(selector => {
    window.lost = new Set(document.querySelectorAll(selector))
    addEventListener("contextrestored", event => lost.delete(event.target), true)
  }, selector)

  await tab.send_to_browser("Browser.crashGpuProcess")
  await tab.wait_until(() => lost.size == 0)
  await sleep(2000)
  const after = await pictures(tab, selector)
  assert.equal(after.filter((picture, at) => picture == before[at]).length, count, "some pictures have changed")
}

await play(async open => {
  const tab = await open("pebble-1")
  for (let presses = 0; presses < 2; presses++) await press(tab, "button.help")
  await expect_to_come_back(tab, ".slice canvas", 12)
})
