#!/usr/bin/env node
// A page test can't have the browser lose its canvases, so this ends Chromium's graphics process.
import assert from "node:assert/strict"
import { setTimeout as sleep } from "node:timers/promises"
import { play } from "./lib/chromium.mjs"

// Hint is gone once the block is finished.
const press = (tab, selector) => tab.run(selector => document.querySelector(selector)?.click(), selector)

const pictures = tab => tab.run(() => [...document.querySelectorAll("canvas")].map(it => it.toDataURL()))

// Every screen has the model and 12 slices, and a dialog adds a picture of its own.
const screens = [
  { name: "a dig", canvases: 13, hint_presses: 2 },
  { name: "the help", canvases: 14, hint_presses: 0, button: "How to play" },
  { name: "the cabinet", canvases: 14, hint_presses: 128, button: "Cabinet" },
]

const faults = []

// Each screen has a new browser, since Chromium gives up on graphics that keep failing.
for (const { name, canvases, hint_presses, button } of screens) {
  await play(async open => {
    const tab = await open("pebble-1")
    await tab.send("Emulation.setEmulatedMedia", { features: [{ name: "prefers-reduced-motion", value: "reduce" }] })
    await press(tab, "[aria-label='Stop turning']")
    for (let presses = 0; presses < hint_presses; presses++) await press(tab, "button.help")
    if (button) await press(tab, `[aria-label='${button}']`)
    await sleep(2000)
    const before = await pictures(tab)
    assert.equal(before.length, canvases)

    await tab.run(() => {
      window.lost = new Set(document.querySelectorAll("canvas"))
      addEventListener("contextrestored", event => lost.delete(event.target), true)
    })

    await tab.send_to_browser("Browser.crashGpuProcess")
    await tab.wait_until(() => lost.size == 0)
    await sleep(2000)
    const changed = (await pictures(tab)).filter((picture, at) => picture != before[at])
    if (changed.length > 0) faults.push(`${name}: ${changed.length} of ${canvases} pictures didn't come back`)
  })
}

assert.deepEqual(faults, [])
