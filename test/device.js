// Runs before the page does. Once `conduct` has been called, the page's clock, its frames and its
// pointer are this file's, so a run is the same however busy the machine is.
const realFrame = requestAnimationFrame.bind(window)
const realNow = performance.now.bind(performance)
let now, waiting = []

performance.now = () => now ?? realNow()
window.requestAnimationFrame = callback => now ? waiting.push(callback) : realFrame(callback)

const settle = () => scheduler.yield()

async function takeClock() {
  now = Math.ceil(realNow()) + 1000
  while (!waiting.length) await new Promise(realFrame)
}

// Each event is [stamp, arrival, type, x, y], and the times count from the call. It returns each
// beat's time, height and reading.
async function conduct(pointerType, events, frames) {
  if (!now) await takeClock()
  const start = now, beats = [], air = document.querySelector(".air")
  const seen = new Set(document.querySelectorAll(".ring"))
  const steps = events.map(([stamp, arrival, type, clientX, clientY]) => [arrival, () => {
    const event = new PointerEvent(type, { pointerType, pointerId: 1, clientX, clientY, bubbles: true })
    air.dispatchEvent(Object.defineProperty(event, "timeStamp", { value: start + stamp }))
  }])
  for (const at of frames) steps.push([at, () => waiting.splice(0).forEach(callback => callback(now))])

  for (const [at, step] of steps.sort((a, b) => a[0] - b[0])) {
    now = start + at
    step()
    await settle()
    for (const ring of document.querySelectorAll(".ring")) {
      if (seen.has(ring)) continue
      seen.add(ring)
      const [tempo, mark, crispness] = [...document.querySelectorAll(".reading > *")].map(it => it.textContent)
      beats.push({ at, y: ring.cy.baseVal.value, tempo: parseInt(tempo), mark, crispness })
    }
  }
  return beats
}
