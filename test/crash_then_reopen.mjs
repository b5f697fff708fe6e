#!/usr/bin/env node
// Kills a real browser just after some work, and opens the page again.
import { until, withSite } from "./support/chromium.mjs"
import {
  click, crashAfter, dragThrough, expectListed, expectPiece, linkA, linkB, pick, question,
} from "./support/visitor.mjs"

const litHarmonics = `document.querySelector(".ladder")?.ariaLabel`

await withSite(process.env.SITE, async visit => {
  await visit(linkA, run => until(run, litHarmonics, "Lit harmonics: 1"))
  await crashAfter(visit, "/", run => click(run, "Lay 448 suggested tiles"))
  await visit("/", run => until(run, litHarmonics, "Lit harmonics: 1, 2, 3, 4, 5, 6, 7, 8"))
})

// A link is the first visit after the crash.
const withC5 = "/#2.8..z256e64z896e10z1846"
const answers = [["Replace", linkB, ["Mosaic of 74 tiles"]], ["Cancel", withC5, []]]
for (const [answer, piece, listed] of answers) {
  await withSite(process.env.SITE, async visit => {
    await crashAfter(visit, linkA, async (run, command) => {
      await until(run, litHarmonics, "Lit harmonics: 1")
      await click(run, "Hold")
      await dragThrough(run, command, [[0, 19], [9, 19]])
      await expectPiece(run, withC5)
    })

    await visit(linkB, async run => {
      await until(run, question, "Replace your mosaic with the one in this link?")
      await click(run, answer)
      await expectPiece(run, piece)
      await expectListed(run, listed)
    })
  })
}

// The crash comes just after a piece has been replaced.
await withSite(process.env.SITE, async visit => {
  const mine = "/#2.16.20-9-16-heavy.z256e64z2752"
  await crashAfter(visit, mine, async run => {
    await expectPiece(run, mine)
    await run(`location.assign("${linkB}")`)
    await click(run, "Replace")
  })

  await visit("/", async (run, command) => {
    await expectPiece(run, linkB)
    await pick(run, command, "Mosaic of 64 tiles")
    await click(run, "Replace")
    await expectPiece(run, mine)
    await expectListed(run, ["Mosaic of 8 tiles", "Mosaic of 64 tiles"])
  })
})
