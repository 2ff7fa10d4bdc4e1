// Opens the built site in Chromium, for settings that Stet's page tests can't emulate.
import { spawn } from 'node:child_process'
import fs from 'node:fs'
import http from 'node:http'
import os from 'node:os'
import path from 'node:path'

const types = { '.html': 'text/html', '.js': 'text/javascript', '.css': 'text/css' }

function findChromium() {
  const names = ['chromium', 'chromium-browser', 'google-chrome', 'chrome-headless-shell']
  const onPath = process.env.PATH.split(path.delimiter).flatMap(dir => names.map(name => path.join(dir, name)))
  const found = [process.env.CHROME, process.env.CHROME_PATH, ...onPath].find(file => file && fs.existsSync(file))
  if (!found) throw new Error('Chromium is not on PATH, and CHROME_PATH is not set.')
  return found
}

async function serve(site) {
  const server = http.createServer((request, response) => {
    const file = path.join(site, request.url === '/' ? 'index.html' : request.url)
    if (!fs.existsSync(file)) return response.writeHead(404).end()
    response.writeHead(200, { 'content-type': types[path.extname(file)] ?? 'text/plain' }).end(fs.readFileSync(file))
  })

  await new Promise(resolve => server.listen(0, '127.0.0.1', resolve))
  return server
}

// Gives a function that sends one command of the DevTools protocol, and waits for its result.
function connect(chromium) {
  const waiting = new Map()
  let lastId = 0
  let unread = ''
  chromium.stdio[4].setEncoding('utf8').on('data', text => {
    const messages = (unread + text).split('\0')
    unread = messages.pop()
    for (const message of messages.map(each => JSON.parse(each))) waiting.get(message.id)?.(message)
  })

  chromium.on('exit', () => waiting.forEach(answer => answer({ error: new Error('Chromium has ended.') })))

  return (method, params = {}, sessionId) => new Promise((resolve, reject) => {
    waiting.set(++lastId, ({ result, error }) => error ? reject(new Error(`${method}: ${error.message}`)) : resolve(result))
    chromium.stdio[3].write(JSON.stringify({ id: lastId, method, params, sessionId }) + '\0')
  })
}

// Calls `steps` with a page that's in a fresh browser, and has these media features.
export async function withPage(features, steps) {
  const server = await serve(process.env.SITE)
  const profile = fs.mkdtempSync(path.join(os.tmpdir(), 'gauging-'))
  const chromium = spawn(
    findChromium(),
    ['--headless', '--no-sandbox', '--remote-debugging-pipe', `--user-data-dir=${profile}`],
    { stdio: ['ignore', 'ignore', 'ignore', 'pipe', 'pipe'], timeout: 300_000 },
  )
  const exited = new Promise(resolve => chromium.on('exit', resolve))
  const toBrowser = connect(chromium)

  try {
    const { targetId } = await toBrowser('Target.createTarget', { url: 'about:blank' })
    const { sessionId } = await toBrowser('Target.attachToTarget', { targetId, flatten: true })
    const send = (method, params) => toBrowser(method, params, sessionId)
    await send('Emulation.setDeviceMetricsOverride', { width: 1280, height: 1400, deviceScaleFactor: 2, mobile: false })
    await send('Emulation.setEmulatedMedia', { features: Object.entries(features).map(([name, value]) => ({ name, value })) })
    await send('Page.navigate', { url: `http://127.0.0.1:${server.address().port}/` })

    // Runs a function in the page.
    const run = async (code, ...args) => {
      const expression = `(${code})(...${JSON.stringify(args)})`
      const { result, exceptionDetails } = await send('Runtime.evaluate', { expression, awaitPromise: true, returnByValue: true })
      if (exceptionDetails) throw new Error(exceptionDetails.exception.description)
      return result.value
    }

    await steps({ send, run })
  } finally {
    toBrowser('Browser.close').catch(() => {})
    await exited
    server.close()
    fs.rmSync(profile, { recursive: true, force: true, maxRetries: 10 })
  }
}
