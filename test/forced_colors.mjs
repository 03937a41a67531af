#!/usr/bin/env node
// Checks that what's drawn can be seen with forced colors, as in a high-contrast theme. A page test
// can't turn those on, or read the screen. This takes pictures with each thing and without it.
import { withTab } from "./chromium.mjs"

// WCAG's least contrast for a drawing.
const plain = 3

await withTab(process.env.SITE, async (address, send) => {
  async function inPage(code, ...values) {
    const expression = `(${code})(...${JSON.stringify(values)})`
    const reply = await send("Runtime.evaluate", { expression, awaitPromise: true, returnByValue: true })
    if (reply.exceptionDetails) throw new Error(reply.exceptionDetails.exception.description)
    return reply.result.value
  }

  // Waits for an element, and clicks it or else gives it a value.
  const use = (selector, value) => inPage(async (selector, value) => {
    const frame = () => new Promise(requestAnimationFrame)
    while (!document.querySelector(selector)) await frame()
    const element = document.querySelector(selector)
    if (value === null) element.click()
    else element.value = value
    for (const name of value === null ? [] : ["input", "change"]) {
      element.dispatchEvent(new Event(name, { bubbles: true }))
    }
    for (let i = 0; i < 3; i++) await frame()
  }, selector, value ?? null)

  const setColors = (scheme, forced) => send("Emulation.setEmulatedMedia", {
    features: [
      { name: "forced-colors", value: forced },
      { name: "prefers-color-scheme", value: scheme },
      { name: "prefers-reduced-motion", value: "reduce" },
    ],
  })

  // The most that any pixel's contrast changes when an element is given this style.
  async function contrast(selector, [property, value] = ["visibility", "hidden"]) {
    const clip = await inPage(selector => {
      const box = document.querySelector(selector).getBoundingClientRect()
      const [x, y] = [Math.floor(box.x + scrollX) - 8, Math.floor(box.y + scrollY) - 8]
      return { x, y, width: Math.ceil(box.width) + 16, height: Math.ceil(box.height) + 16, scale: 1 }
    }, selector)
    const pictures = []
    for (const setting of [value, ""]) {
      await inPage((selector, property, setting) => {
        document.querySelector(selector).style.setProperty(property, setting)
      }, selector, property, setting)
      pictures.push((await send("Page.captureScreenshot", { clip, optimizeForSpeed: true })).data)
    }

    return inPage(async pictures => {
      const [before, after] = await Promise.all(pictures.map(async picture => {
        const bytes = Uint8Array.from(atob(picture), letter => letter.charCodeAt(0))
        const bitmap = await createImageBitmap(new Blob([bytes]))
        const pen = new OffscreenCanvas(bitmap.width, bitmap.height).getContext("2d")
        pen.drawImage(bitmap, 0, 0)
        return pen.getImageData(0, 0, bitmap.width, bitmap.height).data
      }))
      const linear = byte => (byte <= 10 ? byte / 3295 : ((byte / 255 + 0.055) / 1.055) ** 2.4)
      const light = (pixels, at) =>
        0.05 + 0.2126 * linear(pixels[at]) + 0.7152 * linear(pixels[at + 1]) + 0.0722 * linear(pixels[at + 2])
      let most = 1
      for (let at = 0; at < before.length; at += 4) {
        const ratio = light(before, at) / light(after, at)
        most = Math.max(most, ratio, 1 / ratio)
      }
      return most
    }, pictures)
  }

  function expectAtLeast(least, found, what) {
    if (found >= least) return
    console.log(`${what} has a contrast of ${found.toFixed(1)}, and needs ${least.toFixed(1)}.`)
    process.exitCode = 1
  }

  // Whatever is drawn without words has to be plain, or else about as plain as in the usual colors.
  async function expectDrawingsShow(scene) {
    const kinds = await inPage(() => {
      const kindOf = element =>
        [element.localName, ...element.classList].filter(name => !name.match(/^(from|to|site|course)-/)).join(".")
      const kinds = new Set()
      for (const element of document.querySelectorAll("[data-kind]")) delete element.dataset.kind
      for (const element of document.querySelectorAll("svg :is(path, circle, rect, text), canvas, span:empty")) {
        const { top, bottom, width } = element.getBoundingClientRect()
        const kind = `${kindOf(element.parentElement)} > ${kindOf(element)}`
        if (width === 0 || top < 0 || bottom > innerHeight || kinds.has(kind)) continue
        kinds.add(kind)
        element.dataset.kind = kind
      }
      return [...kinds]
    })

    if (kinds.length === 0) throw new Error(`Nothing is drawn in ${scene}.`)
    const usual = new Map()
    await setColors("light", "none")
    for (const kind of kinds) usual.set(kind, await contrast(`[data-kind="${kind}"]`))
    for (const scheme of ["light", "dark"]) {
      await setColors(scheme, "active")
      for (const kind of kinds) {
        const found = await contrast(`[data-kind="${kind}"]`)
        expectAtLeast(Math.min(plain, 0.9 * usual.get(kind)), found, `In ${scene}, in ${scheme} colors, ${kind}`)
      }
    }
  }

  await send("Emulation.setDeviceMetricsOverride", { width: 1440, height: 900, deviceScaleFactor: 2, mobile: false })
  await setColors("light", "none")
  await send("Page.navigate", { url: address })
  await use("[aria-label='9. Rewire it yourself']")
  await use("[aria-label='Pause']")
  await use("[aria-label='Link from']", "gazette")
  await use(".picker button")
  await use("[aria-label='Skip ahead']")

  for (const scheme of ["light", "dark"]) {
    await setColors(scheme, "active")
    const ordinary = await contrast(".from-coupons.to-gazette .line", ["stroke", "transparent"])
    for (const arrow of [".from-forum.to-cat", ".from-gazette.to-cat"]) {
      const line = await contrast(`${arrow} .line`, ["stroke", "transparent"])
      expectAtLeast(Math.max(plain, 1.5 * ordinary), line, `In ${scheme} colors, ${arrow}'s line`)
      const head = await contrast(`${arrow} .line`, ["marker-end", "none"])
      expectAtLeast(plain, head, `In ${scheme} colors, ${arrow}'s head`)
      expectAtLeast(4.5, await contrast(`${arrow} text`), `In ${scheme} colors, ${arrow}'s figure`)
    }

    for (const part of [".course-cat", ".score-cat .bar", ".score-cat .tick", ".score-bait .bar", ".score-bait .tick"]) {
      expectAtLeast(plain, await contrast(part), `In ${scheme} colors, ${part}`)
    }
  }

  await use("[aria-label='Pages in the farm']", "12")
  await use("[role='switch']")
  await use("[aria-label='Trust the Museum']")
  await use("[aria-label='Link from']", "tides")
  await use("[aria-label='Link to']", "gazette")
  await use(".picker button")
  await expectDrawingsShow("the workshop, with a farm, trust and a dead end")
  await use("[aria-label='8. One against a dozen']")
  await expectDrawingsShow("the farm's chapter")
  await inPage(() => document.querySelector("table").scrollIntoView())
  await expectDrawingsShow("the closing table")
})
