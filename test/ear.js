// Runs before the page does, and listens in on the synthesizer and on what reaches the speakers.
const connect = AudioNode.prototype.connect
let synthesizer

AudioNode.prototype.connect = function (target, ...rest) {
  if (this instanceof AudioWorkletNode) synthesizer = this
  if (target instanceof AudioDestinationNode) listen(this)
  return connect.call(this, target, ...rest)
}

async function listen(output) {
  const context = output.context
  await context.audioWorklet.addModule("/test/meter.js")
  const meter = new AudioWorkletNode(context, "meter", { numberOfInputs: 2, numberOfOutputs: 0 })
  const analyser = new AnalyserNode(context, { fftSize: 16384, smoothingTimeConstant: 0 })
  connect.call(synthesizer, meter, 0, 0)
  connect.call(output, meter, 0, 1)
  connect.call(output, analyser)

  const blocks = []
  meter.port.onmessage = event => blocks.push(...event.data)
  window.ear = { context, blocks, strengths: () => strengths(analyser) }
}

// The power of each of the twelve notes from C, in the octaves where the chord is held.
function strengths(analyser) {
  const decibels = new Float32Array(analyser.frequencyBinCount)
  analyser.getFloatFrequencyData(decibels)
  const powers = Array(12).fill(0)
  decibels.forEach((level, bin) => {
    const frequency = bin * analyser.context.sampleRate / analyser.fftSize
    const pitch = Math.round(69 + 12 * Math.log2(frequency / 440))
    if (53 <= pitch && pitch < 77) powers[pitch % 12] += 10 ** (level / 10)
  })
  return powers
}

// These key events all come within one frame.
function sendKeys(...events) {
  for (const [type, key] of events) {
    const code = key == " " ? "Space" : ""
    document.querySelector("main").dispatchEvent(new KeyboardEvent(type, { key, code, bubbles: true }))
  }
}
