// Reports each block's peaks from the audio thread, so that none is lost if the page is busy.
const peak = channels => Math.max(0, ...channels.flatMap(samples => [...samples].map(Math.abs)))

registerProcessor("meter", class extends AudioWorkletProcessor {
  blocks = []

  process([synthesizer, output]) {
    this.blocks.push({ at: currentTime, played: peak(synthesizer), heard: peak(output) })
    if (this.blocks.length == 16) this.port.postMessage(this.blocks.splice(0))
    return true
  }
})
