#!/usr/bin/env node
// Listens to the built page in a real browser. A page test has no audio thread, so only this
// shows that what the page plays reaches the speakers.
import { until, withPage } from "./support/chromium.mjs"

// This runs in the page. It taps whatever is sent to the speakers, and gives the rows that it hears.
function installEar() {
  let ear
  const connect = AudioNode.prototype.connect
  AudioNode.prototype.connect = function (target) {
    if (target instanceof AudioDestinationNode) {
      ear = new AnalyserNode(this.context, { fftSize: 8192, smoothingTimeConstant: 0 })
      connect.call(this, ear)
    }
    return connect.call(this, target)
  }

  window.pitchesHeard = () => {
    if (!ear) return []
    const levels = new Float32Array(ear.frequencyBinCount)
    ear.getFloatFrequencyData(levels)
    return [...levels.keys()]
      .filter(bin => levels[bin] > -65 && levels[bin] > levels[bin - 1] && levels[bin] >= levels[bin + 1])
      .map(bin => 16 + 12 * Math.log2(bin * ear.context.sampleRate / ear.fftSize / 440))
  }
  window.rowsHeard = () => pitchesHeard().map(Math.round)

  window.beadPitch = () => 47.5 - document.querySelector(".scanner circle").getAttribute("cy")
  window.lineSlider = () => document.querySelector(".timeline input")
  window.moveLine = column => {
    lineSlider().value = column
    lineSlider().dispatchEvent(new Event("input", { bubbles: true }))
  }
}

// Waits for something to be true five times in a row.
async function untilSteady(run, expression) {
  await run("window.times = 0")
  await until(run, `(window.times = (${expression}) ? window.times + 1 : 0) >= 5`, true)
}

// Rows 4 and 16, which are A3 and A4, are lit all the way across.
const chord = "/#1.8.z256e64z704d64z1984."

await withPage(process.env.SITE, chord, `(${installEar})()`, async run => {
  await until(run, `press("A3 in columns 1 to 64")`, true)
  await until(run, `press("Play")`, true)
  await until(run, "rowsHeard()", [4, 16])
  await until(run, `press("Lay 384 suggested tiles")`, true)
  await until(run, "rowsHeard()", [4, 16, 23, 28, 32, 35, 38, 40])
  await until(run, `press("Undo")`, true)
  await until(run, "rowsHeard()", [4, 16])
  await until(run, `press("Pause")`, true)
  await until(run, "rowsHeard()", [])
})

// A3 is in the left half, which takes ten seconds, and A6 in the right, under eight heavy drips.
const drips = [26, 30, 34, 38, 42, 46, 50, 54].map(time => `${time + 6}-33-${time}-heavy`)
const ripples = `/#1.3.z256e32z2304e32z448.${drips.join("_")}`
const isBent = "pitchesHeard().some(pitch => pitch > 38 && Math.abs(pitch - 40) > 0.2)"

await withPage(process.env.SITE, ripples, `(${installEar})()`, async run => {
  await until(run, `press("A6 in columns 33 to 64")`, true)
  await until(run, `press("Play")`, true)
  await until(run, isBent, true)
  await until(run, `press("Still water")`, true)

  // The water takes a moment to settle, and from then on the tone is flat.
  const isFlat = `!${isBent} && rowsHeard().includes(40)`
  await until(run, `(window.flatTimes = ${isFlat} ? (window.flatTimes ?? 0) + 1 : 0) >= 20`, true)
})

// A6 is held, and a heavy drip lands on it. It's flat in column 24, and sharp in column 25.
const dripped = "/#1.8.z2560e64z448.24-40-20-heavy"
const isBeadHeard = "Math.abs(beadPitch() - 40) > 0.4 && Math.abs(pitchesHeard()[0] - beadPitch()) < 0.06"

await withPage(process.env.SITE, dripped, `(${installEar})()`, async run => {
  await until(run, `press("A6 in columns 1 to 64")`, true)

  // A line that's moved by hand is heard for a moment, so each try moves it to the same place again.
  for (const column of [24, 25]) await untilSteady(run, `moveLine(${column}), ${isBeadHeard}`)
})

// A scale climbs a row in each of the first 48 columns, from the bottom.
const scale = `/#1.4.${Array(48).fill("e").join("z64")}z16.`

// What's heard is a sixth of a second long, so it may still have the column before.
const isInStep = "[1, 2].some(back => rowsHeard().includes(lineSlider().value - back))"

await withPage(process.env.SITE, scale, `(${installEar})()`, async run => {
  await until(run, `press("F3 in column 1")`, true)
  await until(run, `press("Play")`, true)
  await untilSteady(run, isInStep)
})

// Speakers that take a second are sent each tone four columns before the line gets to it.
const slowSpeakers = `Object.defineProperty(AudioContext.prototype, "outputLatency", { get: () => 1 })`
const isAhead = "[3, 2].some(ahead => rowsHeard().includes(Number(lineSlider().value) + ahead))"

await withPage(process.env.SITE, scale, `(${installEar})(); ${slowSpeakers}`, async run => {
  await until(run, `press("F3 in column 1")`, true)
  await until(run, `press("Play")`, true)
  await untilSteady(run, `lineSlider().value > 4 && ${isAhead}`)
})

// Not every browser says how long its speakers take.
for (const missing of ["outputLatency", "baseLatency"]) {
  const prelude = `(${installEar})(); delete AudioContext.prototype.${missing}`
  await withPage(process.env.SITE, chord, prelude, async run => {
    await until(run, `press("A3 in columns 1 to 64")`, true)
    await until(run, `press("Play")`, true)
    await until(run, "rowsHeard()", [4, 16])
  })
}
