#!/usr/bin/env node
// Checks in a real browser that a tab lists the piece that another has kept. It does so even when
// there's no room for texts, by which tabs hear of each other's files.
import { until, withPage } from "./support/chromium.mjs"
import { expectListed, expectPiece, linkA, linkB } from "./support/visitor.mjs"

// This runs in the page.
function fillTexts() {
  for (let size = 1 << 22, count = 0; size > 0; count++) {
    try {
      localStorage.setItem(`filler ${count}`, "x".repeat(size))
    } catch {
      size >>= 1
    }
  }
}

for (const isFull of [false, true]) {
  await withPage(process.env.SITE, linkA, "", async run => {
    await expectPiece(run, linkA)
    if (isFull) await run(`(${fillTexts})()`)
    await run(`void (window.second = open("${linkB}"))`)

    const replace = `second.document.querySelector("dialog .primary")`
    await until(run, `${replace}?.textContent`, "Replace")
    await run(`${replace}.click()`)
    await until(run, `second.location.hash`, "")
    await run(`second.close()`)
    await expectListed(run, ["Mosaic of 64 tiles"])
  })
}
