#!/usr/bin/env node
// A tab sleeps while the site's data is cleared and another tab opens a link.
import { until, withSite } from "./support/chromium.mjs"
import { expectListed, expectPiece, linkA, linkB, make105 } from "./support/visitor.mjs"

const frozen = {
  sleep: (run, command) => command("Page.setWebLifecycleState", { state: "frozen" }),
  wake: (run, command) => command("Page.setWebLifecycleState", { state: "active" }),
}

const left = {
  async sleep(run, command) {
    await command("Page.navigate", { url: `${await run("origin")}/icon.svg` })
    await until(run, "location.pathname", "/icon.svg")
  },
  wake: run => run("setTimeout(() => history.back())"),
}

// A browser may not hold on to a page that was left, and then Back loads it afresh.
const leftAndDropped = { ...left, flags: ["--disable-back-forward-cache"] }

const isTold = `document.body?.innerText.includes("that was here is under Open")`

for (const { sleep, wake, flags } of [frozen, left, leftAndDropped]) {
  await withSite(process.env.SITE, visit => visit(linkA, async (run, command, openTab) => {
    await make105(run, command)
    const origin = await run("origin")
    await sleep(run, command)
    await command("Storage.clearDataForOrigin", { origin, storageTypes: "all" })
    const second = await openTab(linkB)
    await expectPiece(second.run, linkB)

    await wake(run, command)
    await command("Page.bringToFront")

    // The page can't answer while Back is under way.
    await until(expression => run(expression).catch(error => error.message), isTold, true)
    await expectPiece(run, linkB)
    await expectListed(run, ["Mosaic of 105 tiles"])
  }, { flags }))
}
