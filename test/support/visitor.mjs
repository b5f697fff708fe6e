// Helpers that use the page, and read it, as a person would.
import { until } from "./chromium.mjs"

// A3 is held all the way across.
export const linkA = "/#1.8.z256e64z2752."

// A4 is in the first eight columns.
export const linkB = "/#2.8..z1024j8z2040"

export const question = `document.querySelector("dialog[open]")?.innerText.split("\\n")[0]`

export const click = (run, label) => until(run, `press(${JSON.stringify(label)})`, true)

// Drags through some columns and rows.
export async function dragThrough(run, command, spots) {
  const pool = await run(`{
    const pool = document.querySelector(".pool")
    pool.scrollIntoView({ block: "center" })
    pool.getBoundingClientRect().toJSON()
  }`)
  const mouse = (type, [column, row]) => command("Input.dispatchMouseEvent", {
    type,
    x: pool.left + (column + 0.5) / 64 * pool.width,
    y: pool.bottom - (row + 0.5) / 48 * pool.height,
    button: "left",
    clickCount: 1,
  })
  await mouse("mousePressed", spots[0])
  for (const spot of spots) await mouse("mouseMoved", spot)
  await mouse("mouseReleased", spots.at(-1))
}

// Waits until the pool has the piece that `link` holds, by copying links to the open piece.
export async function expectPiece(run, link) {
  await run(`navigator.clipboard.writeText = async text => { window.copied = text }`)
  await run(`window.copied = ""`)
  await until(run, `press("Copy a link") || press("Share"), copied.split("#")[1]`, link.slice(2))
}
