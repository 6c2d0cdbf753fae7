#!/usr/bin/env node
// With the browser's font size at "Large" or "Very large", the raft can still be seen and built on.
import assert from "node:assert/strict"
import { lessons, withPage } from "./support/chromium.mjs"

const boxesOf = (page, selector) =>
  page.run(selector => [...document.querySelectorAll(selector)].map(it => it.getBoundingClientRect().toJSON()), selector)

const overlap = (a, b) => a.left < b.right && b.left < a.right && a.top < b.bottom && b.top < a.bottom
const holds = (outer, inner) =>
  outer.left <= inner.left && inner.right <= outer.right && outer.top <= inner.top && inner.bottom <= outer.bottom

async function expectClearFooter(page, width, height, when) {
  const [footer] = await boxesOf(page, "footer")
  const inFooter = await boxesOf(page, "footer > *")
  assert.ok(holds({ left: 0, top: 0, right: width, bottom: height }, footer), `${when}: the footer is cut off`)
  assert.ok(inFooter.every(box => holds(footer, box)), `${when}: something spills out of the footer`)
  const covered = (await boxesOf(page, ".player .pumice, .eddy")).filter(box => overlap(footer, box))
  assert.equal(covered.length, 0, `${when}: the footer covers ${covered.length} of the stones and the eddy`)
}

for (const fontSize of [24, 20]) {
  await withPage({ fontSize }, async page => {
    for (const [width, height] of [[720, 700], [640, 360], [768, 650], [390, 660], [320, 350]]) {
      const when = `at font size ${fontSize}, in ${width} by ${height}`
      await page.open(width, height)
      await expectClearFooter(page, width, height, when)
      for (const lesson of lessons) await page.drag(...lesson)
      assert.ok(await page.has("Pull out the scallop on small stone 3"), `${when}: the lessons can't be followed`)
      await page.drag("Pick up barnacles", "Throw overboard")
      assert.equal((await boxesOf(page, ".fish, .eddy")).length, 2)
      await expectClearFooter(page, width, height, when)
    }
  })
}

// The page tests check each of README.md's promises about windows, at font size 16. They hold at
// another size if the picture is the same, nothing takes more of it, and no text is smaller.
function layout() {
  const around = [...document.querySelectorAll("header, header > *, .offer, .title > *, footer, footer > *")]
  const texts = [...document.querySelectorAll("main *")].filter(it => [...it.childNodes].some(node => node.data?.trim()))
  return {
    picture: document.querySelector("#scene").getAttribute("viewBox"),
    around: around.map(it => ({ name: it.getAttribute("class") || it.tagName, ...it.getBoundingClientRect().toJSON() })),
    spills: around.filter(it => it.scrollWidth > it.clientWidth).length,
    textSizes: texts.map(it => parseFloat(getComputedStyle(it).fontSize)),
  }
}

// The first lesson is the longest advice, and a voyage has the fullest header.
async function layoutsAt(fontSize) {
  const layouts = new Map()
  await withPage({ fontSize }, async page => {
    async function measure(screen) {
      for (const width of [320, 481, 561, 701, 820, 1400]) {
        for (const height of [350, 640, 1200]) {
          await page.resize(width, height)
          layouts.set(`on ${screen}, in ${width} by ${height}`, await page.run(layout))
        }
      }
    }

    await page.open(1280, 800)
    await measure("the opening screen")
    await page.embark(9999)
    await page.press("To the raft")
    await page.drag("Pick up barnacles", "Throw overboard")
    await measure("a voyage, with the fishing button")
  })

  return layouts
}

const usual = await layoutsAt(16)
for (const fontSize of [17, 24]) {
  for (const [where, large] of await layoutsAt(fontSize)) {
    const [small, when] = [usual.get(where), `at font size ${fontSize}, ${where}`]
    assert.equal(large.picture, small.picture, when)
    large.around.forEach((box, at) => assert.ok(holds(small.around[at], box), `${when}: ${box.name} takes more room`))
    assert.ok(large.spills <= small.spills, `${when}: text is cut off`)
    assert.ok(large.textSizes.every((size, at) => size >= small.textSizes[at]), `${when}: text has shrunk`)
  }
}
