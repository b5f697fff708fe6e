#!/usr/bin/env node
// Checks in a real browser that play is heard from the column that the line starts on.
import { until, withPage } from "./support/chromium.mjs"

// This runs in the page. It has the speakers report a delay, and taps what's sent to them.
// `firstRows` gets the row that ends each silence.
function installTap(delay) {
  Object.defineProperty(AudioContext.prototype, "outputLatency", { get: () => delay })

  const addModule = AudioWorklet.prototype.addModule
  AudioWorklet.prototype.addModule = async function (url) {
    await addModule.call(this, "/tap.js")
    return addModule.call(this, url)
  }

  function rowOf(samples, sampleRate) {
    const rises = [...samples.keys()].filter(i => samples[i - 1] < 0 && samples[i] >= 0)
    const hertz = sampleRate * (rises.length - 1) / (rises.at(-1) - rises[0])
    return Math.round(16 + 12 * Math.log2(hertz / 440))
  }

  window.firstRows = []
  const connect = AudioNode.prototype.connect
  AudioNode.prototype.connect = function (target) {
    if (target instanceof AudioDestinationNode) {
      const node = new AudioWorkletNode(this.context, "tap", { numberOfOutputs: 0 })
      node.port.onmessage = ({ data }) => firstRows.push(rowOf(data, this.context.sampleRate))
      connect.call(this, node)
    }
    return connect.call(this, target)
  }

  window.lineColumn = () => Number(document.querySelector(".timeline input")?.value)
}

// A scale climbs from row 24 in the first eight columns, and the rest of the pool is bare.
const scaleAt = speed => `/#1.${speed}.z1536${Array(8).fill("e").join("z64")}z1080.`

async function expectFirstColumnAfter(run, ...labels) {
  const count = await run(`firstRows.length`)
  await until(run, `${JSON.stringify(labels)}.every(press)`, true)
  await until(run, `firstRows[${count}]`, 24)
  await until(run, "lineColumn() > 10", true)
}

// Wireless headphones take about a fifth of a second.
for (const [speed, delay] of [[8, 0.2], [16, 0.2], [16, 0.04], [16, 0]]) {
  await withPage(process.env.SITE, scaleAt(speed), `(${installTap})(${delay})`, async run => {
    await until(run, "lineColumn()", 1)
    await expectFirstColumnAfter(run, "Play")
    await expectFirstColumnAfter(run, "Back to the start")
    await until(run, `press("Pause")`, true)
    await expectFirstColumnAfter(run, "Back to the start", "Play")
  })
}
