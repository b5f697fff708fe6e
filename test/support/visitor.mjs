// Helpers that use the page, and read it, as a person would.
import { setTimeout as sleep } from "node:timers/promises"
import { until } from "./chromium.mjs"

// A3 is held all the way across.
export const linkA = "/#2.8..z256e64z2752"

// A4 is in the first eight columns.
export const linkB = "/#2.8..z1024j8z2040"

// The first, with C5 in columns 1 to 41 as well.
export const link105 = "/#2.8..z256e64z896e41z1815"

export const question = `document.querySelector("dialog[open]")?.innerText.split("\\n")[0]`

export const click = (run, label) => until(run, `press(${JSON.stringify(label)})`, true)

async function dragMouse(command, points) {
  const mouse = (type, point) =>
    command("Input.dispatchMouseEvent", { type, ...point, button: "left", clickCount: 1 })
  await mouse("mousePressed", points[0])
  for (const point of points.slice(1)) await mouse("mouseMoved", point)
  await mouse("mouseReleased", points.at(-1))
}

// Picks a piece from under Open. That takes a real click, or the page withdraws its question.
export async function pick(run, command, title) {
  const item = `[...document.querySelectorAll("[role=menuitem] b")]
    .find(it => it.textContent === ${JSON.stringify(title)})`
  await click(run, "Open")
  await until(run, `${item}?.checkVisibility({ visibilityProperty: true })`, true)
  const box = await run(`${item}.getBoundingClientRect().toJSON()`)
  await dragMouse(command, [{ x: box.x + box.width / 2, y: box.y + box.height / 2 }])
}

export async function expectListed(run, titles) {
  await click(run, "Open")
  await until(run, `[...document.querySelectorAll("[role=menuitem] b")].map(it => it.textContent)
    .slice(5)`, titles)
}

// Drags through some columns and rows.
export async function dragThrough(run, command, spots) {
  const pool = await run(`{
    const pool = document.querySelector(".pool")
    pool.scrollIntoView({ block: "center" })
    pool.getBoundingClientRect().toJSON()
  }`)
  await dragMouse(command, spots.map(([column, row]) => ({
    x: pool.left + (column + 0.5) / 64 * pool.width,
    y: pool.bottom - (row + 0.5) / 48 * pool.height,
  })))
}

// Waits until the pool has the piece that one of `links` holds, by copying links to the open piece.
export async function expectPiece(run, ...links) {
  await run(`navigator.clipboard.writeText = async text => { window.copied = text }`)
  await run(`window.copied = ""`)
  await until(run, `{
    press("Copy a link") || press("Share")
    const links = ${JSON.stringify(links)}
    links.includes(copied.slice(origin.length)) || copied
  }`, true)
}

// Draws `link105`'s piece in a tab that's opening `linkA`.
export async function make105(run, command) {
  await expectPiece(run, linkA)
  await dragThrough(run, command, [[0, 19], [40, 19]])
  await expectPiece(run, link105)
}

// Kills the browser three seconds after some work.
export function crashAfter(visit, address, work) {
  return visit(address, async (run, command) => {
    await work(run, command)
    await sleep(3000)
  }, { endsInCrash: true })
}
