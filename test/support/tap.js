// This runs on the audio thread, where no sample can be missed. It sends the page the first 15 ms
// of each sound that follows a silence.
registerProcessor("tap", class extends AudioWorkletProcessor {
  quiet = Infinity
  samples = null

  process([[input = []]]) {
    for (const sample of input) {
      if (sample !== 0 && this.quiet > 1000) this.samples = []
      this.quiet = sample === 0 ? this.quiet + 1 : 0
      if (this.samples?.push(sample) > sampleRate * 0.015) {
        this.port.postMessage(this.samples)
        this.samples = null
      }
    }
    return true
  }
})
