// Runs before the page does, and puts a recorder in front of the loudspeakers.
{
  window.recorded = [[], []]
  const loudspeakers = Object.getOwnPropertyDescriptor(BaseAudioContext.prototype, "destination").get

  window.AudioContext = class extends AudioContext {
    destination = new GainNode(this)

    constructor(options) {
      super(options)
      this.audioWorklet.addModule("/recorder.js").then(() => {
        const recorder = new AudioWorkletNode(this, "recorder")
        recorder.port.onmessage = ({ data }) => data.forEach((block, i) => recorded[i].push(...block))
        this.destination.connect(recorder).connect(loudspeakers.call(this))
        window.recordedRate = this.sampleRate
      })
    }
  }
}
