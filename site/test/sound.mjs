#!/usr/bin/env node
// Listens to the built page. It presses the page's own buttons, and measures what reaches the
// loudspeaker, so it takes nothing from speaker.stet on trust.
import assert from "node:assert/strict"
import { test } from "node:test"
import { withPage } from "./chromium.mjs"

const rate = 24000

// This runs in the page, and gives it a tape in place of a loudspeaker. The tape moves on by `step`
// seconds after each sound, however long the page really took, so every run records the same thing.
function installTape(rate) {
  const tape = window.tape = { step: 0, sounds: 0, isSounding: false }
  window.AudioContext = class extends OfflineAudioContext {
    constructor() {
      super(2, 24 * rate, rate)
      if (tape.context) throw new Error("The page opened a second AudioContext.")
      tape.context = this
    }

    get state() { return "running" }

    get currentTime() {
      if (!tape.isSounding) {
        tape.isSounding = true
        tape.sounds += 1
        setTimeout(() => tape.isSounding = false)
      }

      return (tape.sounds - 1) * tape.step
    }
  }

  tape.playBack = async () => {
    const recording = await tape.context.startRendering()
    return [0, 1].map(side => Array.from(recording.getChannelData(side)))
  }
}

// Presses the buttons, and returns each sound that they make, `step` seconds to a sound.
async function record(labels, { soundsEach = 1, step }) {
  let sides
  await withPage(`(${installTape})(${rate})`, async tab => {
    await tab.evaluate(`tape.step = ${step}`)
    for (const [at, label] of labels.entries()) {
      await tab.click(label)
      await tab.until(`tape.sounds >= ${(at + 1) * soundsEach} && !tape.isSounding`)
    }

    await tab.until(`!document.querySelector(".sounding")`)
    assert.equal(await tab.evaluate("tape.sounds"), labels.length * soundsEach)
    sides = await tab.evaluate("tape.playBack()")
  })

  const [left, right] = sides
  const both = left.map((sample, at) => (sample + right[at]) / 2)
  const sounds = Array.from({ length: labels.length * soundsEach }, (_, at) => {
    return between(both, at * step, (at + 1) * step)
  })

  return { left, right, sounds }
}

const between = (samples, from, to) => samples.slice(Math.round(from * rate), Math.round(to * rate))

const peak = samples => samples.reduce((most, sample) => Math.max(most, Math.abs(sample)), 0)

function strengthAt(hertz, samples) {
  let real = 0, imaginary = 0
  samples.forEach((sample, at) => {
    const tapered = sample * Math.sin(Math.PI * at / samples.length) ** 2
    real += tapered * Math.cos(2 * Math.PI * hertz * at / rate)
    imaginary += tapered * Math.sin(2 * Math.PI * hertz * at / rate)
  })

  return Math.hypot(real, imaginary)
}

// The strongest pitch as a sound starts, in semitones from A at 440 Hz, to the nearest tenth.
function pitchOf(sound) {
  const start = between(sound, 0, 0.25)
  const pitches = Array.from({ length: 601 }, (_, at) => (at - 240) / 10)
  const strengths = pitches.map(pitch => strengthAt(440 * 2 ** (pitch / 12), start))
  return pitches[strengths.indexOf(Math.max(...strengths))]
}

const notes = new Map([[7, "E"], [5, "D"], [2, "B"], [0, "A"], [-2, "G"]])

// A chime is still ringing after half a second, and a knock is low and over at once.
function nameOf(sound) {
  if (peak(sound) < 0.05) return "too quiet"
  const pitch = pitchOf(sound)
  if (peak(between(sound, 0.2, 4)) < 0.001) return pitch < -8 ? "knock" : `a blip at ${pitch}`
  if (peak(between(sound, 0.5, 4)) < 0.01) return "too short"
  return notes.get(pitch) ?? `out of tune at ${pitch}`
}

const chimes = [1, 2, 3, 4, 5].map(chime => `Chime ${chime}`)

test("the five chimes sound E, D, B, A and G, from left to right, and die away", async () => {
  const { left, right, sounds } = await record(chimes, { step: 4 })
  assert.deepEqual(sounds.map(nameOf), ["E", "D", "B", "A", "G"])
  assert.deepEqual(sounds.map(sound => peak(between(sound, 3.5, 4))), [0, 0, 0, 0, 0])

  const leanings = sounds.map((_, at) => {
    return peak(between(right, 4 * at, 4 * at + 4)) / peak(between(left, 4 * at, 4 * at + 4))
  })

  assert.ok(leanings.every((it, at) => at === 0 || it > leanings[at - 1]), `${leanings}`)
  assert.ok(leanings.every(it => 1 / 3 < it && it < 3), `one ear misses a chime: ${leanings}`)
})

// At 1 Larkspur Lane, row 3 has chime 1 first and chime 5 fourth.
test("a row's bell sounds its chimes, and a knock for each gap", async () => {
  const { sounds } = await record(["Ring row 3"], { soundsEach: 5, step: 4 })
  assert.deepEqual(sounds.map(nameOf), ["E", "knock", "knock", "G", "knock"])
})

// Strikes of chime 4 are the worst case, since at this pace each is in phase with the last.
test("chimes that ring on over each other don't clip, even at 20 strikes a second", async () => {
  const strikes = Array.from({ length: 80 }, (_, at) => at < 40 ? chimes[at % 5] : "Chime 4")
  const { left, right } = await record(strikes, { step: 0.05 })
  const loudest = Math.max(peak(left), peak(right))
  assert.ok(0.2 < loudest && loudest < 1, `the peak is ${loudest}`)
})

// This runs in the page too. It keeps the real loudspeaker and clock, with a meter in the wire.
function installMeter() {
  window.AudioContext = class extends AudioContext {
    constructor() {
      super()
      window.meter = new AnalyserNode(this, { fftSize: 32768 })
      meter.connect(super.destination)
    }

    get destination() { return meter }
  }

  window.level = () => {
    const samples = new Float32Array(meter.fftSize)
    meter.getFloatTimeDomainData(samples)
    return samples.reduce((most, sample) => Math.max(most, Math.abs(sample)), 0)
  }
}

test("the first press is heard, and so is one after the browser has paused the sound", async () => {
  await withPage(`(${installMeter})()`, async tab => {
    await tab.click("Ring row 1")
    await tab.until("window.meter && level() > 0.01")
    await tab.until(`level() === 0 && !document.querySelector(".sounding")`)
    await tab.evaluate("meter.context.suspend()")
    await tab.click("Ring row 1")
    await tab.until("level() > 0.01")
  })
})

test("a browser with no sound still plays the game", async () => {
  await withPage("delete window.AudioContext", async tab => {
    await tab.click("Chime 2")
    await tab.until(`document.querySelector('[aria-label="Row 2, first: chime 2"]')`)
  })
})
