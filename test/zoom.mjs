#!/usr/bin/env node
// On a phone, a dialog can be enlarged, and a pinch brings the whole page back afterward.
import assert from "node:assert/strict"
import { lessons, withPage } from "./support/chromium.mjs"

const [width, height] = [390, 800]
const belt = "Pull out the weed between medium stone 1 and small stone 3"

const zoomOf = page => page.run(() => visualViewport.scale)

// One finger stays at `anchor`, while the other slides between two distances from it. Chromium
// doesn't zoom while they're under 125 pixels apart.
async function pinch(page, anchor, from, to) {
  const way = anchor.y < height / 2 ? 1 : -1
  const other = gap => ({ x: anchor.x, y: anchor.y + way * gap })
  await page.touch(["touchStart", anchor], ["touchStart", anchor, other(from)])
  for (let step = 1; step <= 8; step++) await page.touch(["touchMove", anchor, other(from + (to - from) * step / 8)])
  await page.touch(["touchEnd"])
}

// The button stays in sight, since the page grows around it.
async function enlargeAndClose(page, button) {
  await pinch(page, await page.middleOf("button", button), 130, 330)
  assert.ok(await zoomOf(page) >= 2, "the dialog's text should enlarge")
  await page.press(button)
  await page.until(() => document.querySelector("dialog") === null)
}

async function pinchBack(page, anchor) {
  await pinch(page, anchor, 390, 110)
  assert.equal(await zoomOf(page), 1, `a pinch at ${anchor.x}, ${anchor.y} should bring the whole page back`)
}

await withPage({ isPhone: true }, async page => {
  await page.open(width, height)
  for (const lesson of lessons) await page.drag(...lesson)
  await page.press("Field guide")
  await enlargeAndClose(page, "Back to the raft")
  await pinchBack(page, { x: 100, y: 400 })
  await pinch(page, await page.spot(belt), 390, 110)
  assert.ok(await page.has(belt), "the weed should stay where it was")

  await page.open(width, height)
  await page.embark(7)
  await enlargeAndClose(page, "To the raft")
  await pinchBack(page, { x: 100, y: 400 })
  await page.drag(...lessons[0])
  assert.ok(await page.has("Pull out the crab between the bow rocker"), "one finger should drag the crab")
})

await withPage({ isPhone: true }, async page => {
  await page.open(width, height)
  for (const lesson of lessons) await page.drag(...lesson)
  await page.drag("Pick up barnacles", "Throw overboard")

  // Whatever is on the page, in each of its layers, has to let two fingers zoom.
  const blockers = () => page.run(() => [...document.querySelectorAll("*")]
    .filter(element => !/auto|manipulation|pinch-zoom/.test(getComputedStyle(element).touchAction))
    .map(element => element.id || element.tagName))
  assert.deepEqual(await blockers(), [])
  await page.sail(1)
  await page.press("Field guide")
  await page.run(() => document.querySelector(".rivals").scrollIntoView())
  await page.press("Dawdler")
  await page.until(() => document.querySelectorAll("dialog").length === 2)
  assert.deepEqual(await blockers(), [])
  await page.press("Keep this race")
  await page.run(() => document.querySelector(".guide").scrollTo(0, 0))
  await page.press("Back to the raft")

  // Each spread leaves another part of the page in view, for the pinch that has to undo it.
  const aboard = () => page.run(() => [...document.querySelectorAll("#controls circle")].map(it => it.ariaLabel).sort())
  const before = await aboard()
  const grid = [20, 195, 370].flatMap(x => [20, 280, 520, 780].map(y => ({ x, y })))
  for (const anchor of [...grid, ...await Promise.all(before.map(label => page.spot(label)))]) {
    await pinch(page, anchor, 130, 330)
    assert.ok(await zoomOf(page) >= 2)
    await pinchBack(page, anchor)
    assert.deepEqual(await aboard(), before)
  }
})
