#!/usr/bin/env node
// Clicks the pool as soon as there is one, before the browser has put back what a crash took.
import { setTimeout as sleep } from "node:timers/promises"
import { until, withPage, withSite } from "./support/chromium.mjs"
import { blockStorage, slowDisk } from "./support/storage.mjs"
import {
  crashAfter, dragThrough, expectPiece, link105, linkA, make105,
} from "./support/visitor.mjs"

const link106 = "/#2.8..z256e64z896e41z1673ez141"

// Clicks D7 in column 51, and then gives a slow disk time to answer.
async function clickAtOnce(run, command) {
  await until(run, `document.querySelector(".pool") !== null`, true, { pause: 2 })
  await dragThrough(run, command, [[50, 45]])
  await sleep(3000)
}

for (const prelude of ["", `(${slowDisk})()`]) {
  await withSite(process.env.SITE, async visit => {
    await crashAfter(visit, linkA, make105)
    await visit("/", async (run, command) => {
      await clickAtOnce(run, command)
      await expectPiece(run, link105, link106)
    }, { prelude })
  })
}

// If there was no crash, the click counts. The page says so if it has to wait long to save it.
const isWarning = `document.body.innerText.includes("Your changes aren't saved yet")`
await withSite(process.env.SITE, async visit => {
  await visit(linkA, make105)
  await visit("/", async (run, command) => {
    await clickAtOnce(run, command)
    await until(run, isWarning, true)
    await until(run, isWarning, false)
  }, { prelude: `(${slowDisk})(12_000)` })
  await visit("/", run => expectPiece(run, link106))
})

await withPage(process.env.SITE, "/", `(${blockStorage})()`, async (run, command) => {
  await clickAtOnce(run, command)
  await until(run, `document.querySelector("[aria-label=Undo]").disabled`, false)
})
