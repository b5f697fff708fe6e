#!/usr/bin/env node
// Kills a real browser just after some work, and opens the page again.
import { setTimeout as sleep } from "node:timers/promises"
import { until, withSite } from "./support/chromium.mjs"

const litHarmonics = `document.querySelector(".ladder")?.ariaLabel`

await withSite(process.env.SITE, async visit => {
  // A3 is held all the way across.
  await visit("/#1.8.z256e64z2752.", run => until(run, litHarmonics, "Lit harmonics: 1"))

  await visit("/", async run => {
    await until(run, `press("Lay 448 suggested tiles")`, true)
    await sleep(3000)
  }, { endsInCrash: true })

  await visit("/", run => until(run, litHarmonics, "Lit harmonics: 1, 2, 3, 4, 5, 6, 7, 8"))
})
