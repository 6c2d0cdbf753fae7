#!/usr/bin/env node
// With the browser's font size at "Large" or "Very large", the raft can still be seen and built on.
import assert from "node:assert/strict"
import { lessons, withPage } from "./support/chromium.mjs"

const boxesOf = (page, selector) =>
  page.run(selector => [...document.querySelectorAll(selector)].map(it => it.getBoundingClientRect().toJSON()), selector)

const overlap = (a, b) => a.left < b.right && b.left < a.right && a.top < b.bottom && b.top < a.bottom
const holds = (outer, inner) =>
  outer.left <= inner.left && inner.right <= outer.right && outer.top <= inner.top && inner.bottom <= outer.bottom

async function expectClearFooter(page, width, height, when) {
  const [footer] = await boxesOf(page, "footer")
  const inFooter = await boxesOf(page, "footer > *")
  assert.ok(holds({ left: 0, top: 0, right: width, bottom: height }, footer), `${when}: the footer is cut off`)
  assert.ok(inFooter.every(box => holds(footer, box)), `${when}: something spills out of the footer`)
  const covered = (await boxesOf(page, ".player .pumice, .eddy")).filter(box => overlap(footer, box))
  assert.equal(covered.length, 0, `${when}: the footer covers ${covered.length} of the stones and the eddy`)
}

for (const fontSize of [24, 20]) {
  await withPage({ fontSize }, async page => {
    for (const [width, height] of [[720, 700], [640, 360], [768, 650], [390, 660], [320, 350]]) {
      const when = `at font size ${fontSize}, in ${width} by ${height}`
      await page.open(width, height)
      await expectClearFooter(page, width, height, when)
      for (const lesson of lessons) await page.drag(...lesson)
      assert.ok(await page.has("Pull out the scallop on small stone 3"), `${when}: the lessons can't be followed`)
      await page.drag("Pick up barnacles", "Throw overboard")
      assert.equal((await boxesOf(page, ".fish, .eddy")).length, 2)
      await expectClearFooter(page, width, height, when)
    }
  })
}
