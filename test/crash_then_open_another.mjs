#!/usr/bin/env node
// After a crash the page starts with whatever had reached the disk, and the latest work comes back
// a moment later. However a piece is opened in that moment, it's the latest work that's replaced,
// and only once the artist has agreed.
import { until, withSite } from "./support/chromium.mjs"
import { slowDisk } from "./support/storage.mjs"
import { click, crashAfter, expectPiece, linkB, pick, question } from "./support/visitor.mjs"

const byLink = { address: linkB, title: "the one in this link", piece: linkB }
const byMenu = { address: "/", title: "“Empty pool”", piece: "/#2.8..z3072" }

// A5 is in the first two columns, and later in three.
const earlier = "/#2.8..z1792e2z1278"
const latest = "/#2.8..z1792e3z1277"

// The page starts with the koi, with older work, or with the very piece that's being opened.
for (const [older, way] of [[null, byLink], [null, byMenu], [earlier, byLink], [linkB, byLink]]) {
  await withSite(process.env.SITE, async visit => {
    if (older) await visit(older, run => expectPiece(run, older))
    await crashAfter(visit, latest, async run => {
      if (older) await click(run, "Replace")
      await expectPiece(run, latest)
    })

    await visit(way.address, async (run, command) => {
      if (way === byMenu) await pick(run, command, "Empty pool")
      await until(run, question, `Replace your mosaic with ${way.title}?`)
      await click(run, "Replace")
      await expectPiece(run, way.piece)
      await click(run, "Undo")
      await expectPiece(run, latest)
    }, { prelude: `(${slowDisk})()` })
  })
}
