// Starts the built server and Chromium, with a tab that can hold back the page's script.
import assert from 'node:assert/strict'
import { spawn } from 'node:child_process'
import { once } from 'node:events'
import { writeFileSync } from 'node:fs'
import { setTimeout as sleep } from 'node:timers/promises'

const { PROGRAM, SKIP_FILE } = process.env
export const site = process.env.URL
export const leaderLogin = { email: 'leader@example.com', password: 'a-password' }

// Returns the first truthy answer.
export async function eventually(what, ask) {
  for (const deadline = Date.now() + 30_000; Date.now() < deadline; await sleep(50)) {
    const answer = await ask()
    if (answer) return answer
  }
  assert.fail(`waited too long for ${what}`)
}

// A tab of Chromium's, which is driven over the pipes that it was started with.
class Tab {
  #browser; #session; #replies = []; #held = null; #isPhone = false

  static async open(browser) {
    const tab = new Tab()
    tab.#browser = browser
    let unread = ''
    browser.stdio[4].setEncoding('utf8').on('data', text => {
      const messages = (unread + text).split('\0')
      unread = messages.pop()
      for (const message of messages) tab.#hear(JSON.parse(message))
    })
    const { targetId } = await tab.#send('Target.createTarget', { url: 'about:blank' })
    tab.#session = (await tab.#send('Target.attachToTarget', { targetId, flatten: true })).sessionId
    await tab.#send('Network.enable')
    await tab.#send('Network.setCacheDisabled', { cacheDisabled: true })
    await tab.#send('Fetch.enable', { patterns: [{ urlPattern: '*.js*' }] })
    await tab.#send('Page.enable')
    return tab
  }

  #hear({ id, result, method, params }) {
    if (id) this.#replies[id - 1](result)
    if (method === 'Page.javascriptDialogOpening') this.#send('Page.handleJavaScriptDialog', { accept: true })
    if (method !== 'Fetch.requestPaused') return
    if (this.#held) this.#held.push(params.requestId)
    else this.#send('Fetch.continueRequest', { requestId: params.requestId })
  }

  #send(method, params = {}) {
    return new Promise(resolve => {
      const message = { id: this.#replies.push(resolve), sessionId: this.#session, method, params }
      this.#browser.stdio[3].write(`${JSON.stringify(message)}\0`)
    })
  }

  async run(expression) {
    const reply = await this.#send('Runtime.evaluate', { expression, awaitPromise: true, returnByValue: true })
    return reply?.result.value
  }

  async visit(path) {
    await this.run('window.isOld = true')
    await this.#send('Page.navigate', { url: site + path })
    await eventually(path, () => this.run('!window.isOld && document.readyState !== "loading"'))
  }

  call(name, args) {
    const request = { method: 'POST', headers: { 'content-type': 'application/json' }, body: JSON.stringify(args) }
    return this.run(`fetch('/_calls/${name}', ${JSON.stringify(request)}).then(reply => reply.json())`)
  }

  // The address of the first tab that has gone to WhatsApp, if any has.
  async whatsAppAddress() {
    const { targetInfos } = await this.#send('Target.getTargets')
    return targetInfos.map(target => target.url).find(url => url.startsWith('https://wa.me/'))
  }

  #boxOf(selector) {
    return this.run(`{
      const control = document.querySelector(${JSON.stringify(selector)})
      control?.scrollIntoView({ block: "center" })
      control?.checkVisibility({ visibilityProperty: true }) && control.getBoundingClientRect().toJSON()
    }`)
  }

  // From now on the tab is a phone's, and is pressed with a finger.
  async becomePhone() {
    await this.#send('Emulation.setDeviceMetricsOverride', { width: 390, height: 800, deviceScaleFactor: 1, mobile: true })
    await this.#send('Emulation.setTouchEmulationEnabled', { enabled: true })
    this.#isPhone = true
  }

  // From now on it has the browser's own size, and is pressed with a mouse.
  async becomeLaptop() {
    await this.#send('Emulation.clearDeviceMetricsOverride')
    await this.#send('Emulation.setTouchEmulationEnabled', { enabled: false })
    this.#isPhone = false
  }

  async press(selector) {
    const box = await eventually(selector, () => this.#boxOf(selector))
    const at = { x: box.x + box.width / 2, y: box.y + box.height / 2 }
    if (this.#isPhone) {
      await this.#send('Input.dispatchTouchEvent', { type: 'touchStart', touchPoints: [at] })
      await this.#send('Input.dispatchTouchEvent', { type: 'touchEnd', touchPoints: [] })
      return sleep(100)
    }
    for (const type of ['mousePressed', 'mouseReleased']) {
      await this.#send('Input.dispatchMouseEvent', { type, ...at, button: 'left', clickCount: 1 })
    }
  }

  async type(selector, text) {
    await this.run(`{ const field = document.querySelector(${JSON.stringify(selector)}); field.focus(); field.select() }`)
    await this.#send('Input.insertText', { text })
  }

  async pressEnter() {
    const key = { key: 'Enter', code: 'Enter', windowsVirtualKeyCode: 13 }
    await this.#send('Input.dispatchKeyEvent', { type: 'keyDown', text: '\r', ...key })
    await this.#send('Input.dispatchKeyEvent', { type: 'keyUp', ...key })
  }

  // Headings are drawn in capitals.
  async shows(text) { return (await this.run('document.body.innerText'))?.toLowerCase().includes(text.toLowerCase()) }

  expectText(text) { return eventually(`"${text}"`, () => this.shows(text)) }

  // Opens the screen and takes each step, and only then lets the script come. A step is the selector
  // of a control to press, or a function to call.
  async pressEarly(path, ...steps) {
    this.#held = []

    // A busy server may send a screen undrawn, so this asks until it has drawn one.
    const first = steps.find(step => typeof step === 'string')
    await eventually(`${first} to be drawn at ${path}`, async () => {
      await this.visit(path)
      await sleep(300)
      return this.#boxOf(first)
    })
    for (const step of steps) await (typeof step === 'function' ? step() : this.press(step))

    assert(this.#held.length > 0, 'no script was held back')
    for (const requestId of this.#held) this.#send('Fetch.continueRequest', { requestId })
    this.#held = null
  }

  // Waits for a press to be carried out, which `isDone` tests in the page.
  async expectDone(what, isDone) {
    await eventually(what, async () => {
      assert(!await this.run('document.body.innerText.includes("nothing was done")'), `${what} was dropped`)
      return this.run(isDone)
    })
  }
}

// Calls `play` with a tab, and a function that gives the server's log.
export async function withTab(play) {
  async function start(tab) {
    await eventually('the server', () => fetch(`${site}/healthz`).then(reply => reply.ok, () => false))
    await play(tab, () => log).catch(async error => {
      console.error(`The screen shows:\n${await tab.run('document.body.innerText')}`)
      throw error
    })
  }

  const settings = { SMTP: 'log', ADMIN_EMAIL: leaderLogin.email, ADMIN_PASSWORD: leaderLogin.password }
  const server = spawn(PROGRAM, { env: { ...process.env, ...settings }, stdio: ['ignore', 'pipe', 'pipe'] })
  let log = ''
  for (const stream of [server.stdout, server.stderr]) stream.on('data', text => log += text)

  const flags = [
    '--headless', '--no-sandbox', '--remote-debugging-pipe', '--user-data-dir=profile',
    // The page only carries out an early press if it doesn't take the browser for a robot.
    '--disable-blink-features=AutomationControlled',
    // No name is looked up, so nothing leaves this machine.
    '--host-resolver-rules=MAP * ~NOTFOUND, EXCLUDE 127.0.0.1, EXCLUDE localhost',
  ]
  const browser = spawn('chromium', flags, { stdio: ['ignore', 'ignore', 'ignore', 'pipe', 'pipe'] })
  try {
    if (await once(browser, 'spawn').then(() => true, () => false)) await start(await Tab.open(browser))
    else writeFileSync(SKIP_FILE, "Chromium isn't installed.")
  } finally {
    await Promise.all([server, browser].map(child => child.kill() && once(child, 'exit')))
  }
}
