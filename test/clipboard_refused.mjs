#!/usr/bin/env node
// Asks for a link in a real browser that refuses the clipboard, which a page test can't do.
import { until, withPage } from "./support/chromium.mjs"
import { click, linkA } from "./support/visitor.mjs"

const notices = `[...document.querySelectorAll(".toast span")].map(it => it.textContent)`

// This runs in the page.
function refuseClipboard() {
  navigator.clipboard.writeText = async () => {
    throw new DOMException("Write permission denied", "NotAllowedError")
  }
}

await withPage(process.env.SITE, linkA, `(${refuseClipboard})()`, async run => {
  await click(run, "Share")
  await click(run, "Copy a link")
  await until(run, notices, ["This browser wouldn't copy the link."])
})
