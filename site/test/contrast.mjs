#!/usr/bin/env node
// Looks at the built page with the browser's forced colors on, as a high-contrast theme has them.
// It goes by the pixels, since such a theme drops shadows and most colors, whatever the styles say.
import assert from "node:assert/strict"
import { test } from "node:test"
import { withPage } from "./chromium.mjs"

// WCAG's least contrast for words, and for other marks.
const readable = 4.5, plain = 3

// The page is drawn at twice its size, so that a thin stroke has pixels of its full color.
const scale = 2

// A mark has to cover this many of the page's pixels, which even a thin ring round a chime does.
const smallestMark = 60

// This runs in the page, and reads the pictures that are taken of it.
function installEye(scale) {
  const linear = value => value <= 10 ? value / 3294 : ((value / 255 + 0.055) / 1.055) ** 2.4
  let pen
  window.eye = {
    async take(png) {
      const bytes = Uint8Array.from(atob(png), char => char.charCodeAt(0))
      const picture = await createImageBitmap(new Blob([bytes]))
      pen = new OffscreenCanvas(picture.width, picture.height).getContext("2d")
      pen.drawImage(picture, 0, 0)
    },

    // Each pixel's luminance plus 0.05, so that the ratio of two is their contrast.
    lightIn({ x, y, width, height }) {
      const { data } = pen.getImageData(...[x, y, width, height].map(it => Math.round(it * scale)))
      return Array.from({ length: data.length / 4 }, (_, at) => {
        const [red, green, blue] = [...data.subarray(at * 4, at * 4 + 3)].map(linear)
        return 0.2126 * red + 0.7152 * green + 0.0722 * blue + 0.05
      })
    },

    // The contrast of each piece of text and each icon in the element.
    contrastsIn(element) {
      const boxes = [...element.querySelectorAll("svg")].map(icon => icon.getBoundingClientRect())
      const walker = document.createTreeWalker(element, NodeFilter.SHOW_TEXT), range = new Range()
      while (walker.nextNode()) {
        range.selectNode(walker.currentNode)
        if (walker.currentNode.data.trim()) boxes.push(...range.getClientRects())
      }

      return boxes.filter(box => box.width > 0).map(box => {
        const light = this.lightIn(box).sort((a, b) => a - b)
        return light.at(-1) / light[0]
      })
    },
  }
}

function inBothThemes(title, play) {
  for (const theme of ["dark", "light"]) {
    test(`${title}, in a ${theme} theme`, () => withPage(`(${installEye})(${scale})`, async tab => {
      const size = { width: 1280, height: 1000, deviceScaleFactor: scale, mobile: false }
      await tab.send("Emulation.setDeviceMetricsOverride", size)
      await tab.send("Emulation.setEmulatedMedia", {
        features: [
          { name: "forced-colors", value: "active" },
          { name: "prefers-color-scheme", value: theme },
        ],
      })

      await play(tab)
    }))
  }
}

const find = selector => `document.querySelector(${JSON.stringify(selector)})`
const square = (row, place) => `#square-${row - 1}-${place - 1}`

async function look(tab) {
  await tab.evaluate(`new Promise(requestAnimationFrame).then(() => {
    for (const animation of document.getAnimations()) animation.finish()
  })`)

  const { data } = await tab.send("Page.captureScreenshot", { optimizeForSpeed: true })
  await tab.evaluate(`eye.take("${data}")`)
}

async function pictureOf(tab, selector) {
  await look(tab)
  return tab.evaluate(`eye.lightIn(${find(selector)}.getBoundingClientRect())`)
}

function expectDifference(one, other, what) {
  assert.equal(one.length, other.length, `${what} changed size`)
  const changed = one.filter((it, at) => Math.max(it / other[at], other[at] / it) >= plain)
  const area = changed.length / scale ** 2
  assert.ok(area >= smallestMark, `${what} stands out by only ${area} pixels`)
}

async function expectChange(tab, selector, change, what) {
  const before = await pictureOf(tab, selector)
  await change()
  expectDifference(before, await pictureOf(tab, selector), what)
}

async function expectReadable(tab, selector) {
  await look(tab)
  const found = await tab.evaluate(`[...document.querySelectorAll(${JSON.stringify(selector)})]
    .map(it => [it.ariaLabel ?? it.textContent, Math.min(...eye.contrastsIn(it), 21)])`)

  assert.ok(found.length > 0, `nothing matches ${selector}`)
  assert.deepEqual(found.filter(([, contrast]) => contrast < readable), [])
}

async function push(tab, label, shows) {
  const controls = `[...document.querySelectorAll("a, button")]`
  await tab.evaluate(`${controls}.find(it => (it.ariaLabel ?? it.textContent) === "${label}").click()`)
  await tab.until(find(shows))
}

inBothThemes("the picked spot, the player's chime, a hint's row and the pencil show", async tab => {
  await tab.visit("?door=market-1", find(".square"))
  await expectChange(tab, square(3, 2), () => tab.press("ArrowDown", "ArrowRight"), "The picked spot")
  await tab.press("4")
  const [own, given] = [`${square(3, 2)} .disc`, `${square(4, 1)} .disc`]
  expectDifference(await pictureOf(tab, own), await pictureOf(tab, given), "The player's 4")
  await expectChange(tab, "#row-1", () => tab.press("h"), "The hint's row")
  await expectChange(tab, ".tools [aria-pressed]", () => tab.press("p"), "The pencil")
})

inBothThemes("the draft's link and street can be read, and its picked spot shows", async tab => {
  await tab.visit("?door=draft", find(".composer"))
  await expectReadable(tab, ".set, [role=tab][aria-selected=true]")
  await expectChange(tab, square(3, 1), () => tab.press("ArrowDown"), "The picked spot")
  await push(tab, "Bring it home", "#choose-clues:enabled")
  await push(tab, "Choose the clues", ".verdict")
  await expectChange(tab, square(2, 2), () => tab.press("ArrowRight"), "The picked chime")
})

// Each class or attribute that tells the player something, and what it's put on.
const marks = [
  [".square[aria-selected=true]", "aria-selected"],
  [".square[aria-invalid=true].given", "aria-invalid"],
  [".square[aria-invalid=true]:not(.given)", "aria-invalid"],
  [".board:not(.solved) .given", "given"],
  [".in-doubt", "in-doubt"],
  [".hinted", "hinted"],
  [".clue.broken", "broken"],
  [".swap-mark.broken", "broken"],
  [".ringing", "ringing"],
  [".tools [aria-pressed=true]", "aria-pressed"],
  [".masthead [aria-pressed=true]", "aria-pressed"],
  [".set[aria-current]", "aria-current"],
  ["[role=tab][aria-selected=true]", "aria-selected"],
  [".house[aria-current]", "aria-current"],
  [".house.solved", "solved"],
]

// Takes the mark off the element, or puts it back.
function toggleMark(element, name) {
  if (!name.startsWith("aria-")) return element.classList.toggle(name)
  const removed = element.getAttributeNode(name)
  if (removed) element.removed = element.removeAttributeNode(removed)
  else element.setAttributeNode(element.removed)
}

const friend = "?friend=12345-00000-00030-10005-12345...ca8c35b4"

// Goes through the page's screens. `stop` is given the part that's on top.
async function tour(tab, stop) {
  await tab.visit("?door=market-1", find(".square"))
  await stop(".page")

  // These break the clue, the mark and the rule about moving, beside a given chime.
  const put = async (row, place, ...chimes) => {
    await tab.evaluate(`${find(square(row, place))}.click()`)
    await tab.press(...chimes)
  }

  await put(6, 1, "2", "1", "4", "5", "3")
  await put(7, 1, "1", "4", "5")
  await put(2, 5, "1")
  await put(3, 1, "3", "h", "p")
  await push(tab, "Place chimes silently", ".masthead [aria-pressed=true]")

  // A row rings too briefly for its picture to be taken.
  await tab.evaluate(`${find("#row-8")}.classList.add("ringing")`)
  await stop(".page")
  await push(tab, "How to play", "dialog")
  await stop("dialog")

  await tab.visit(friend, find(".square"))
  await put(2, 1, "2", "1", "3", "4", "5")
  await put(3, 1, "2", "1", "4", "5")
  await put(4, 2, "2", "4", "3")
  await tab.until(find(".welcome"))
  await tab.visit(friend, find(".welcome"))
  await stop(".page")

  await tab.visit("?door=draft", find(".composer"))
  await stop(".page")
  await push(tab, "Rows", "[role=listbox]")
  await stop("[role=listbox]")
  await tab.press("Escape")
  await push(tab, "Bring it home", "#choose-clues:enabled")
  await push(tab, "Choose the clues", ".verdict")
  await stop(".page")
  await push(tab, "In order", "[role=menu]")
  await tab.press("ArrowDown")
  await stop("[role=menu]")
  await tab.press("Enter")
  await push(tab, "Show enough", "#send")
  await stop(".page")
  await push(tab, "Send it", "dialog")
  await stop("dialog")

  await tab.visit("?friend=", find(".bad-link"))
  await stop(".page")
}

inBothThemes("every button, link and chime can be read on every screen", tab => {
  return tour(tab, top => expectReadable(tab, `${top} :is(button, a:not(.house), .house span, .disc)`))
})

inBothThemes("every mark can be seen, where it first comes", async tab => {
  const unseen = new Set(marks)
  await tour(tab, async top => {
    for (const mark of unseen) {
      const [selector, name] = mark
      if (!await tab.evaluate(`Boolean(window.marked = ${find(`${top} ${selector}`)})`)) continue
      const toggle = () => tab.evaluate(`(${toggleMark})(marked, "${name}"), null`)
      await tab.evaluate(`marked.dataset.marked = "${marks.indexOf(mark)}"`)
      await expectChange(tab, `[data-marked="${marks.indexOf(mark)}"]`, toggle, selector)
      await toggle()
      unseen.delete(mark)
    }
  })

  assert.deepEqual([...unseen], [], "the tour never came to these")
})
