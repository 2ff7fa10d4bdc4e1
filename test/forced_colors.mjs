#!/usr/bin/env node
// Looks at the page's pixels with forced colors, as in Windows' light and dark contrast themes.
import { withPage } from './lib/chromium.mjs'

const faults = []

// These run in the page.

// Waits for a control with this label, and then presses it or gives it the value.
async function use(label, value) {
  const isIt = control => !control.matches('[aria-disabled=true]') && (control.ariaLabel ?? control.textContent).startsWith(label)
  for (;;) {
    const control = [...document.querySelectorAll('button, input')].findLast(isIt)
    await new Promise(requestAnimationFrame)
    if (!control) continue
    if (value === undefined) return control.click()
    control.value = value
    return control.dispatchEvent(new Event('input', { bubbles: true }))
  }
}

async function settle() {
  await new Promise(requestAnimationFrame)
  for (const animation of document.getAnimations()) animation.cancel()
}

// Leaves `seen` in the window, which answers from the screenshot.
async function learnPixels(png) {
  const bitmap = await createImageBitmap(new Blob([Uint8Array.from(atob(png), char => char.charCodeAt(0))]))
  const pen = new OffscreenCanvas(bitmap.width, bitmap.height).getContext('2d', { willReadFrequently: true })
  pen.drawImage(bitmap, 0, 0)

  const linear = byte => byte <= 10 ? byte / 255 / 12.92 : ((byte / 255 + 0.055) / 1.055) ** 2.4
  const light = ([r, g, b]) => 0.05 + 0.2126 * linear(r) + 0.7152 * linear(g) + 0.0722 * linear(b)
  const pixels = (...box) => pen.getImageData(...box.map(length => length * devicePixelRatio)).data

  window.seen = {
    color: ({ x, y, width, height }) => '#' + [...pixels(x + width / 2, y + height / 2, 1, 1).slice(0, 3)]
      .map(byte => byte.toString(16).padStart(2, '0')).join(''),

    // WCAG's ratio, of the lightest pixel in the box to the darkest.
    contrast({ x, y, width, height }) {
      const bytes = pixels(x, y, width, height)
      let [darkest, lightest] = [Infinity, 0]
      for (let at = 0; at < bytes.length; at += 4) {
        const here = light(bytes.subarray(at))
        darkest = Math.min(darkest, here)
        lightest = Math.max(lightest, here)
      }

      return lightest / darkest
    },
  }
}

// Every piece of text that's in sight has to stand out from what's behind it.
function textFaults() {
  const found = []
  const texts = document.createTreeWalker(document.querySelector('dialog[open]') ?? document.body, NodeFilter.SHOW_TEXT)
  while (texts.nextNode()) {
    const { data, parentElement } = texts.currentNode
    const range = new Range()
    range.selectNode(texts.currentNode)
    const [box] = range.getClientRects()
    if (!box || !/\w/.test(data) || parentElement.closest('.sr-only')) continue

    const isInSight = document.elementsFromPoint(box.x + box.width / 2, box.y + box.height / 2).includes(parentElement)
    if (isInSight && seen.contrast(box) < 4.5) found.push(`"${data}" can't be read`)
  }

  return found
}

function debriefFaults() {
  const found = []
  const box = element => element.getBoundingClientRect()
  const causes = [...document.querySelectorAll('[role=tab]')]
  for (const cause of causes) {
    const [label, track, figure] = cause.children
    for (const text of [label, figure]) {
      if (seen.contrast(box(text)) < 7) found.push(`"${text.textContent}" is faint`)
    }

    // These are measured just inside and outside the bar's top, away from the line at zero.
    const bar = box(track.firstElementChild)
    if (bar.width > 6 && seen.contrast({ x: bar.x + bar.width / 2, y: bar.y - 2, width: 1, height: 4 }) < 3) {
      found.push(`${label.textContent} has no bar`)
    }

    const zero = box(track)
    if (seen.contrast({ x: zero.x + zero.width / 2 - 2, y: zero.y + 1, width: 4, height: 1 }) < 3) {
      found.push(`${label.textContent} has no line at zero`)
    }

    // Only the chosen cause stands out from the panel.
    const { x, y, height } = box(cause)
    const standsOut = seen.contrast({ x: x - 3, y: y + height / 2, width: 8, height: 1 }) >= 3
    if (standsOut !== (cause.ariaSelected === 'true')) found.push(`it isn't plain whether ${label.textContent} is chosen`)
  }

  const inLegend = [...document.querySelectorAll('.swatches i')].map(swatch => seen.color(box(swatch)))
  const inPicture = [...document.querySelectorAll('.currents path')].map(band => band.getAttribute('fill'))
  if (inLegend.sort().join() !== inPicture.sort().join()) found.push("the legend doesn't have the picture's colors")
  return found
}

for (const scheme of ['light', 'dark']) {
  await withPage({ 'forced-colors': 'active', 'prefers-color-scheme': scheme }, async ({ send, run }) => {
    async function check(screen, ...finders) {
      await run(settle)
      await run(learnPixels, (await send('Page.captureScreenshot')).data)
      for (const findFaults of [textFaults, ...finders]) {
        for (const fault of await run(findFaults)) faults.push(`${scheme}, ${screen}: ${fault}`)
      }
    }

    await run(use, 'Choose a river')
    await run(use, "Giant's Marbles")
    await run(use, 'River number', 77)
    await check('chooser')
    await run(use, 'Go there')
    await check('briefing')
    await run(use, 'Stretch the tape')
    for (const at of [220, 400, 520]) {
      await run(use, 'Place on the tape', at)
      await run(use, 'Sound, then count')
    }

    await run(use, '0.2')
    await check('wading')
    await run(use, 'Finish, and see the river')
    await check('question')
    await run(use, 'Finish anyway')
    for (const cause of ['Eddies+24.7%', 'Wide spacing']) {
      await run(use, cause)
      await check(`debrief on ${cause}`, debriefFaults)
    }

    for (const button of ['Logbook', 'Entry 1', 'Field guide']) {
      await run(use, button)
      await check(button)
    }
  })
}

for (const fault of faults) console.error(fault)
process.exitCode = faults.length > 0 ? 1 : 0
