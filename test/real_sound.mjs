#!/usr/bin/env node
// Plays the built page in Chromium, and listens to what really reaches its speakers. A page test
// can't hear the audio thread, so this is a script.
import assert from "node:assert/strict"
import { close, openTab, until } from "./support/chromium.mjs"

const roles = ["Narrator", "Queen", "Knight", "Wizard", "Dragon", "Tree"]

// This runs in the page before its own script, and taps whatever is connected to the speakers.
function tapSpeakers() {
  const connect = AudioNode.prototype.connect
  window.taps = []
  AudioNode.prototype.connect = function (target, ...rest) {
    if (target instanceof AudioDestinationNode) {
      const analyser = new AnalyserNode(this.context, { fftSize: 16384, smoothingTimeConstant: 0 })
      taps.push(connect.call(this, analyser))
    }
    return connect.call(this, target, ...rest)
  }
  window.listen = () => {
    const [tap] = taps
    if (!tap) return { peak: 0, hertz: 0 }
    const samples = new Float32Array(tap.fftSize)
    const spectrum = new Float32Array(tap.frequencyBinCount)
    tap.getFloatTimeDomainData(samples)
    tap.getFloatFrequencyData(spectrum)
    const hertz = (spectrum.indexOf(Math.max(...spectrum)) * tap.context.sampleRate) / tap.fftSize
    return { peak: Math.max(...samples.map(Math.abs)), hertz }
  }
  window.slide = (label, value) => {
    const slider = document.querySelector(`input[aria-label="${label}"]`)
    slider.value = value
    slider.dispatchEvent(new Event("input", { bubbles: true }))
  }
  window.count = selector => document.querySelectorAll(selector).length
  window.button = text => [...document.querySelectorAll("button")].find(it => it.textContent.trim() === text)
}

try {
  const { run, visit } = await openTab(tapSpeakers)
  const listen = async () => {
    const heard = await run("listen()")
    assert(heard.peak < 0.5, `a sample of ${heard.peak} reached the speakers`)
    return heard
  }

  const raiseCurtain = async () => {
    await visit("?play=7")
    await until("the page", () => run(`Boolean(window.button?.("Raise the curtain"))`))
    await run(`button("Raise the curtain").click(); slide("Your volume", 100)`)
  }

  // The voices follow the desk on the page. The hall alone peaks near 0.03, and speech at 0 dB near 0.1.
  await raiseCurtain()
  for (const role of roles) await run(`slide("${role}’s fader", -18)`)
  const isLosingSpeech = () => run(`count(".entry .lost") >= 2 && count(".bubble.speech") > 0 && count(".caption") === 0`)
  await until("lost speech to be quiet", async () => (await isLosingSpeech()) && (await listen()).peak < 0.06)
  let lostMoments = 0
  await until("a second of speech to be lost", async () => {
    if (!(await isLosingSpeech())) return false
    const { peak } = await listen()
    assert(peak < 0.06, `speech through a closed microphone was played at ${peak}`)
    return peak > 0.005 && ++lostMoments >= 10
  })

  await run(`slide("Queen’s fader", 3); slide("Knight’s fader", 3)`)
  await until("a line that's heard to be played", async () => {
    const { peak } = await listen()
    return peak > 0.1 && (await run(`count(".entry .heard") >= 2 && count(".waves, .caption") === 0`))
  })

  await raiseCurtain()

  // The Dragon spends the first scene 4.15 m from a loudspeaker, where four waves are an E4.
  await run(`slide("Dragon’s fader", 12)`)
  await until("a howl at E4", async () => {
    const { peak, hertz } = await listen()
    return peak > 0.15 && Math.abs(hertz - 329.6) < 4
  })

  for (const role of roles) await run(`slide("${role}’s fader", 12)`)
  let loudMoments = 0
  await until("six howls to press on the cap", async () => (await listen()).peak > 0.45 && ++loudMoments > 15)

  await run(`slide("Your volume", 0)`)
  await until("silence", async () => (await listen()).peak < 1e-4)
  await run(`slide("Your volume", 100)`)
  await until("the sound to come back", async () => (await listen()).peak > 0.1)
  await run(`button("Pause").click()`)
  await until("a pause to be silent", async () => (await listen()).peak < 1e-4)
  await run(`button("Carry on").click()`)
  await until("the show to carry on", async () => (await listen()).peak > 0.1)
  assert.equal(await run("taps.length"), 1, "only the synthesizer is connected to the speakers")
} finally {
  await close()
}
