// Runs on the audio thread, and hands the page every block that's on its way to the loudspeakers.
registerProcessor("recorder", class extends AudioWorkletProcessor {
  process([channels]) {
    const [left = new Float32Array(128), right = left] = channels
    this.port.postMessage([left, right])
    return true
  }
})
