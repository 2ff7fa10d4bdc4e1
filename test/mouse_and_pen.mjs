#!/usr/bin/env node
// Points in the picture with a mouse's two buttons and with a pen, which page tests don't have.
import assert from 'node:assert/strict'
import { withPage } from './lib/chromium.mjs'

// These run in the page.

async function stretchTape() {
  while (!document.querySelector('#stretch')) await new Promise(requestAnimationFrame)
  document.querySelector('#stretch').click()
}

// Where a place on Alder Run No. 1's tape is in the window, a little under the surface.
function pointAt(centimeters) {
  const { x, y, width, height } = document.querySelector('svg.scene').getBoundingClientRect()
  return { x: x + width * (45 + 910 * centimeters / 1070) / 1000, y: y + height * 400 / 520 }
}

async function read(selector) {
  for (let frame = 0; frame < 2; frame++) await new Promise(requestAnimationFrame)
  return document.querySelector(selector).textContent
}

await withPage({}, async ({ send, run }) => {
  async function step(type, centimeters, pointer, station) {
    await send('Input.dispatchMouseEvent', { type, clickCount: 1, ...await run(pointAt, centimeters), ...pointer })
    assert.equal(await run(read, '#rod-at'), station, `${type} at ${centimeters} cm, by ${JSON.stringify(pointer)}`)
  }

  const [right, left, pen] = [{ button: 'right' }, { button: 'left' }, { button: 'left', pointerType: 'pen' }]
  await send('Emulation.setDeviceMetricsOverride', { width: 1280, height: 800, deviceScaleFactor: 1, mobile: false })
  await run(stretchTape)
  assert.equal(await run(read, '#rod-at'), '1.60 m')

  await step('mousePressed', 500, right, '1.60 m')
  await step('mouseReleased', 500, right, '1.60 m')

  await step('mousePressed', 300, left, '3.00 m')
  await step('mouseMoved', 500, left, '5.00 m')
  await step('mouseMoved', 800, left, '8.00 m')
  await step('mouseMoved', 1040, left, '9.70 m')
  await step('mouseReleased', 1040, left, '9.70 m')

  await step('mousePressed', 300, pen, '9.70 m')
  await step('mouseReleased', 300, pen, '3.00 m')

  assert.equal(await run(read, '#counts-left'), '14')
  assert.equal(await run(read, '#time-left'), '18:00')
})
