#!/usr/bin/env node
// Looks at the built page's pixels under a dark and a light high-contrast theme. A page test can't
// turn forced colors on, so this is a script.
import assert from "node:assert/strict"
import { close, openTab, until } from "./support/chromium.mjs"

// This runs in the page before its own script.
function helpers() {
  window.all = selector => [...document.querySelectorAll(selector)]
  window.button = text => all("button").find(it => it.textContent.trim() === text)

  // The show's clock runs as fast as the page allows, or stands still.
  const nextFrame = requestAnimationFrame
  let now = 0
  window.stopWhen = () => true
  window.requestAnimationFrame = callback => nextFrame(() => callback((now += stopWhen() ? 0 : 250)))

  window.restyle = text => {
    const sheet = new CSSStyleSheet()
    sheet.replaceSync(`* { animation: none !important; transition: none !important } ${text}`)
    document.adoptedStyleSheets = [sheet]
  }

  // A selector for each kind of thing that has a background and no words, and so is just a drawing.
  window.drawings = () => {
    const nameOf = it => it.localName + [...it.classList].filter(name => !/^(actor|risk)-/.test(name)).map(name => `.${name}`).join("")
    const kinds = all("main :not(input, button, svg, svg *, .arm)").flatMap(it => ["", "::before", "::after"].flatMap(pseudo => {
      const style = getComputedStyle(it, pseudo)
      const isWordless = pseudo ? style.content === '""' : it.textContent === ""
      const isPainted = style.backgroundImage !== "none" || style.backgroundColor !== "rgba(0, 0, 0, 0)"
      const { width, height } = it.getBoundingClientRect()
      return isWordless && isPainted && width * height >= 20 ? [`${nameOf(it.parentElement)} > ${nameOf(it)}${pseudo}`] : []
    }))
    return [...new Set(kinds)]
  }

  // Each pixel's relative luminance, plus the 0.05 that a contrast ratio adds.
  window.brightness = async base64 => {
    const bitmap = await createImageBitmap(new Blob([Uint8Array.from(atob(base64), it => it.charCodeAt(0))]))
    const pen = new OffscreenCanvas(bitmap.width, bitmap.height).getContext("2d")
    pen.drawImage(bitmap, 0, 0)
    const { data } = pen.getImageData(0, 0, bitmap.width, bitmap.height)
    const linear = at => (data[at] / 255) ** 2.2
    window.picture = {
      width: bitmap.width,
      pixels: Float32Array.from({ length: data.length / 4 }, (_, i) =>
        0.05 + 0.2126 * linear(4 * i) + 0.7152 * linear(4 * i + 1) + 0.0722 * linear(4 * i + 2)),
    }
  }

  // A row of stars can be wider than its stars.
  window.boxOf = element => {
    const contents = new Range()
    contents.selectNodeContents(element)
    return (element.matches(".stars") ? contents : element).getBoundingClientRect()
  }

  // The rows of pixels in a box, each true if it has a contrast of 3 to 1 with the same one of `other`.
  window.inked = (box, other) => {
    const span = (from, to) => Array.from({ length: Math.round(to) - Math.round(from) }, (_, i) => Math.round(from) + i)
    return span(box.top, box.bottom).map(y => span(box.left, box.right).map(x => {
      const [one, two] = [picture, other].map(it => it.pixels[y * it.width + x])
      return Math.max(one / two, two / one) >= 3
    }))
  }
}

const { call, run, visit } = await openTab(helpers)

async function photograph(css = "") {
  await run(`restyle(${JSON.stringify(css)})`)
  const { data } = await call("Page.captureScreenshot", { optimizeForSpeed: true })
  await run(`brightness("${data}")`)
}

const hidden = "visibility: hidden !important"

// This leaves an element's words and children, so that they don't pass for its shape.
const shapeless = "background: none !important; outline: none !important; box-shadow: none !important"

// For each element that matches, which of its pixels stand out from what's there without it.
async function inkOf(selector, without = hidden) {
  await photograph(`${selector} { ${without} }`)
  await run("void (window.without = picture)")
  await photograph()
  return run(`all("${selector.split("::")[0]}").map(it => inked(boxOf(it), without))`)
}

const amount = ink => ink.flat().filter(Boolean).length
const countSeen = async (selector, without) => (await inkOf(selector, without)).filter(ink => amount(ink) >= 10).length

async function expectSeen(count, selector, without) {
  assert.equal(await countSeen(selector, without), count, `how many of ${selector} can be seen`)
}

// Whatever this screen draws in its ordinary colors can be seen in both themes.
async function expectDrawingsSeen(oneOfThem) {
  const kinds = await run("drawings()")
  assert(kinds.some(kind => kind.endsWith(oneOfThem)), `${oneOfThem} is among ${kinds}`)
  await inEachTheme(async () => {
    const unseen = []
    for (const kind of kinds) if ((await countSeen(kind)) === 0) unseen.push(kind)
    assert.deepEqual(unseen, [], `these can't be seen: ${unseen.join(", ")}`)
  })
}

// A star that's earned is solid, so the middle of its fifth of the row is inked.
async function starsShown(selector) {
  const rows = await inkOf(selector)
  return rows.map(ink => [0, 1, 2, 3, 4].map(i => {
    const star = ink.map(row => row.slice(Math.round((i * row.length) / 5), Math.round(((i + 1) * row.length) / 5)))
    const inkedRows = star.filter(row => row.includes(true))
    if (inkedRows.length === 0) return " "
    const middle = inkedRows[Math.round(inkedRows.length * 0.55)]
    return middle[middle.length >> 1] ? "★" : "☆"
  }).join(""))
}

// Tells a pattern by how its ink changes from one pixel to the next, inside its border.
function patternOf(ink) {
  const inside = ink.slice(2, -2).map(row => row.slice(2, -2))
  const changes = (right, down) =>
    inside.some((row, y) => row.some((pixel, x) => (inside[y + down]?.[x + right] ?? pixel) !== pixel))
  if (changes(1, 0)) return changes(0, 1) ? "slanting stripes" : "upright stripes"
  if (changes(0, 1)) return "level stripes"
  if (inside[0][0]) return "solid"
  return amount(ink) > 0 ? "hollow" : "unseen"
}

async function inEachTheme(check) {
  for (const theme of ["dark", "light"]) {
    const features = [{ name: "forced-colors", value: "active" }, { name: "prefers-color-scheme", value: theme }]
    await call("Emulation.setEmulatedMedia", { features })
    await check().catch(error => assert.fail(`in a ${theme} theme: ${error.message}`))
  }
  await call("Emulation.setEmulatedMedia", { features: [] })
}

async function playUntil(condition) {
  await run(`void (stopWhen = () => ${condition})`)
  await until(condition, () => run("Boolean(stopWhen())"), 120)
}

try {
  await call("Emulation.setDeviceMetricsOverride", { width: 1280, height: 1100, deviceScaleFactor: 1, mobile: false })
  await visit("?play=116")
  await until("the page", () => run(`Boolean(window.button?.("Raise the curtain"))`))
  await run(`localStorage.records = '{"best":{"opening":{"stars":3,"percent":72}}}'; window.isStale = true`)
  await visit("?play=116")
  await until("the page", () => run(`Boolean(!window.isStale && window.button?.("Raise the curtain"))`))
  await run(`button("Raise the curtain").click()`)

  // The Narrator is speaking, so his meter is up.
  await playUntil(`all(".entry .heard").length >= 2 && all(".meter div")[0].style.height !== "0%"`)
  await expectDrawingsSeen("div.meter > div")
  await inEachTheme(async () => {
    for (const part of [".travel::before", ".red-zone", ".meter"]) await expectSeen(6, part)
    for (const part of [".cap", ".pin", ".pin b"]) await expectSeen(6, part, shapeless)
    for (const part of [".tuner", ".knob"]) await expectSeen(3, part, shapeless)

    // The heads cover the pins' arms just now, in any colors. So this compares them with the stems.
    assert.equal(await run(`new Set(all(".pin, .arm").map(it => getComputedStyle(it).backgroundColor)).size`), 1)
  })

  await playUntil(`all(".paper").length`)
  await expectDrawingsSeen("span.bar > span")
  await inEachTheme(async () => {
    assert.deepEqual(await starsShown(".stars"), ["☆☆☆☆☆"])
    const legend = (await inkOf(".swatch")).map(patternOf)
    const blanks = (await inkOf(".line:not(.gossip) .blank")).map(patternOf)
    assert.deepEqual(legend.map(pattern => blanks.filter(it => it === pattern).length), [34, 2, 53, 17])
    assert.equal(blanks.length, 106)
    for (const gossip of (await inkOf(".gossip .blank")).map(patternOf)) assert.equal(gossip, "hollow")
  })

  await until("the review to settle", () => run(`!button("Try it again").disabled`))
  await run(`button("Try it again").click()`)
  await inEachTheme(async () => {
    assert.deepEqual(await run(`all(".best small").map(it => it.textContent)`), ["Best 36%", "Best 72%"])
    assert.deepEqual(await starsShown(".best .stars"), ["☆☆☆☆☆", "★★★☆☆"])
  })
} finally {
  await close()
}
