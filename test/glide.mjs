#!/usr/bin/env node
// A page test's scroll stops when its finger lifts, so this flicks the built site in Chromium.
import assert from "node:assert/strict"
import { setTimeout as sleep } from "node:timers/promises"
import { play } from "./lib/chromium.mjs"

await play(async open => {
  let tab
  const touch = (type, touchPoints, time = Date.now()) =>
    tab.send("Input.dispatchTouchEvent", { type, touchPoints, timestamp: time / 1000 })
  const labels = () => tab.run(() => [...document.querySelectorAll(".slice canvas")].map(it => it.ariaLabel))

  async function open_untouched_boulder() {
    await tab?.close()
    tab = await open("boulder-1")
    await tab.send("Emulation.setDeviceMetricsOverride", { width: 390, height: 844, deviceScaleFactor: 1, mobile: true })
    await tab.send("Emulation.setTouchEmulationEnabled", { enabled: true })
    await tab.run(() => {
      addEventListener("scroll", event => window.scrolled_at = event.timeStamp)
      addEventListener("pointerdown", event => window.landed = event, true)
    })

    await sleep(400)
  }

  async function flick() {
    const start = Date.now()
    touch("touchStart", [{ x: 100, y: 520 }], start)
    for (let step = 1; step <= 6; step++) {
      await sleep(16)
      touch("touchMove", [{ x: 100, y: 520 - 40 * step }], start + 16 * step)
    }

    await touch("touchEnd", [], start + 100)
  }

  async function tap(point, milliseconds) {
    touch("touchStart", [point])
    await sleep(milliseconds)
    await touch("touchEnd", [])
  }

  const come_to_rest = () => tab.wait_until(() => performance.now() - (window.scrolled_at ?? 0) > 250)

  // A try only counts if the touch lands on a slice before the glide is over.
  let stops = 0
  for (let tries = 0; stops < 4; tries++) {
    assert(tries < 40, "too few touches met a gliding slice")
    await open_untouched_boulder()
    const untouched = await labels()
    await flick()
    await sleep(100 + tries % 10 * 30)
    await tap({ x: 100, y: 450 }, 80)
    await come_to_rest()
    if (!await tab.run(() => landed.target.matches(".slice canvas") && landed.timeStamp < scrolled_at)) continue
    assert.deepEqual(await labels(), untouched)
    assert(await tab.run(() => document.querySelector("[aria-label=Undo]").disabled))
    stops++
  }

  await open_untouched_boulder()
  await flick()
  await sleep(1500)
  await come_to_rest()
  await sleep(250)

  // The first six open cubes of a slice that's clear of the model and the tools.
  const { slice, cubes } = await tab.run(() => {
    const canvases = [...document.querySelectorAll(".slice canvas")]
    const slice = canvases.findIndex(it => it.getBoundingClientRect().y > 250)
    const { x, y, width } = canvases[slice].getBoundingClientRect()
    const cubes = canvases[slice].ariaLabel.split(/,? /).map((mark, cell) => ({
      mark,
      cell,
      point: { x: x + (cell % 6 + 0.5) * width / 6, y: y + (Math.floor(cell / 6) + 0.5) * width / 6 },
    }))

    return { slice, cubes: cubes.filter(cube => cube.mark == "open").slice(0, 6) }
  })

  for (const { point } of cubes) await Promise.all([tap(point, 40), sleep(100)])
  await sleep(300)
  const marks = (await labels())[slice].split(/,? /)
  assert.deepEqual(cubes.map(cube => marks[cube.cell]), Array(6).fill("bone"))
})
