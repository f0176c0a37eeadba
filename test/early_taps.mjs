#!/usr/bin/env node
// A dancer taps several things before the page's script has come. Each has to be carried out once it
// has, or else the screen has to say which wasn't sent.
import assert from 'node:assert/strict'
import { setTimeout as sleep } from 'node:timers/promises'
import { eventually, leader as leaderLogin, site, withTab } from './helpers/phone.mjs'

// Returns a function that calls the server as this person, apart from the tab.
async function signedIn(login) {
  const post = (name, args, cookie = '') => fetch(`${site}/_calls/${name}`, {
    method: 'POST', headers: { 'content-type': 'application/json', origin: site, cookie }, body: JSON.stringify(args),
  })
  const cookie = (await post('account/sign_in', login)).headers.getSetCookie().map(it => it.split(';')[0]).join('; ')
  return async (name, args = {}) => {
    const reply = await post(name, args, cookie)
    assert(reply.ok, `${name} got ${reply.status}`)
    return reply.json()
  }
}

await withTab(async (tab, log) => {
  const leader = await signedIn(leaderLogin)

  async function invited(name) {
    const login = { email: `${name.toLowerCase()}@example.com`, password: 'a-password' }
    const since = log().length
    await leader('people/invite', { name, email: login.email, role: 'dancer' })
    const [, code] = await eventually('the invitation', () => log().slice(since).match(/\/reset#([\w.-]+)/))
    await tab.call('reset/set_password', { code, password: login.password })
    const call = await signedIn(login)
    const question = gig_id => call('replies/my_question', { gig_id })
    return {
      id: (await call('account/me')).id,
      call,
      takePhone: async () => { await tab.visit('/healthz'); await tab.call('account/sign_in', login) },
      say: async (gig, answer) => call('replies/send', { seen: await question(gig), answer }),
      answer: async gig => (await question(gig)).my_answer,
    }
  }

  const [ann, bo, cy] = [await invited('Ann'), await invited('Bo'), await invited('Cy')]
  const record = (title, ...parts) => leader('routines/add', {
    details: { title, minutes: 1, parts: parts.map((who, id) => ({ id, name: `Part ${id}`, known_by: who.map(it => it.id) })) },
  })
  const routine_ids = [await record('Solo', [bo]), await record('Duet', [bo, cy], [ann])]
  const post = (title, day) => leader('gigs/post', { details: { title, venue: 'Orlando', day, starts: '15:00' } })

  // Everyone is in, and the set list needs Ann and Bo.
  async function booked(title) {
    const gig_id = await post(title, '2999-01-01')
    for (const dancer of [ann, bo, cy]) await dancer.say(gig_id, 'yes')
    await leader('set_lists/add', { gig_id, plan: { routine_ids } })
    return gig_id
  }

  const onCard = (gig, button) => `.gig:has([href="/gigs/${gig}"]) ${button}`
  const isOut = (dancer, gig) => eventually('the No', async () => await dancer.answer(gig) === 'no')
  const notes = async gig_id => (await leader('notes/of_gig', { gig_id })).map(it => it.text)
  const toShow = text => eventually(`"${text}"`, () => tab.shows(text))

  // Stet drops a tap that comes within half a second of a save, or of a change under the finger.
  const settled = () => sleep(800)

  async function dismiss() {
    await settled()
    await tab.press('.unsent button')
    await eventually('the warning to go', async () => !await tab.shows("wasn't sent"))
  }

  async function pullOut() {
    await toShow('Pull out of this gig?')
    await tab.press('dialog .danger')
  }

  await tab.becomePhone()
  await ann.takePhone()

  { // A Yes for one gig, and then a No for another.
    const [bash, market] = [await booked('Street bash'), await post('Market', '2999-01-02')]
    await tab.pressEarly('/', onCard(market, '.yes'), onCard(bash, '.no'))
    await pullOut()
    await isOut(ann, bash)
    assert.equal(await ann.answer(market), 'yes')
    await toShow('Main set is broken')
    assert(!await tab.shows("wasn't sent"))
  }

  await cy.takePhone()

  { // A note, and then a No.
    const bash = await booked('Street bash')
    await tab.pressEarly(`/gigs/${bash}`, () => tab.type('.note input', 'Sick, cannot come'), '.note button', '.no')
    await isOut(cy, bash)
    await toShow('Your note is saved.')
    assert.deepEqual(await notes(bash), ['Sick, cannot come'])
    assert(!await tab.shows("wasn't sent"))
  }

  // Drawn taps on three gigs. The last for each gig is its answer.
  let seed = 1
  const below = limit => (seed = seed * 48271 % 2147483647) % limit
  const gigs = [await booked('Rally'), await post('Launch', '2999-01-02'), await post('Wedding', '2999-01-03')]
  for (let round = 0; round < 6; round++) {
    const taps = Array.from({ length: 2 + below(4) }, () => [gigs[below(3)], ['yes', 'no'][below(2)]])
    const answers = async () => `${await Promise.all(gigs.map(cy.answer))}`
    const wanted = await Promise.all(gigs.map(gig => taps.findLast(tap => tap[0] === gig)?.[1] ?? cy.answer(gig)))
    await tab.pressEarly('/', ...taps.map(([gig, answer]) => onCard(gig, `.${answer}`)))
    await eventually(`round ${round} to give ${wanted}`, async () => await answers() === `${wanted}`)
    await settled()
    assert(await answers() === `${wanted}` && !await tab.shows("wasn't sent"))
  }

  { // A note that's sent by Enter.
    const gig = await booked('Rally')
    await tab.pressEarly(`/gigs/${gig}`, () => tab.type('.note input', 'Late'), () => tab.pressEnter(), '.yes')
    await eventually('the note', async () => `${await notes(gig)}` === 'Late')
  }

  { // A Yes that's refused is named until it's done, and doesn't stop the No.
    const [bash, market] = [await booked('Street bash'), await post('Market', '2999-01-02')]
    const was = (await leader('gigs/one', { id: market })).details
    const move = () => leader('gigs/update', { id: market, change: { was, now: { ...was, venue: 'Dube' } } })
    await tab.pressEarly('/', onCard(market, '.yes'), onCard(bash, '.no'), move)
    await isOut(cy, bash)
    await toShow("Your Yes for Market wasn't sent.")
    await settled()
    await tab.press(onCard(market, '.yes'))
    await eventually('the warning to go', async () => !await tab.shows("wasn't sent"))
    assert.equal(await cy.answer(market), 'yes')
  }

  { // A note that's too long is named until that's dismissed, even after a reload.
    const gig = await booked('Rally')
    await tab.pressEarly(`/gigs/${gig}`, () => tab.type('.note input', 'Sick. '.repeat(30)), '.note button', '.no')
    await isOut(cy, gig)
    await toShow("Your note for Rally wasn't sent.")
    await tab.visit('/')
    await toShow("Your note for Rally wasn't sent.")
    await dismiss()
    await tab.visit('/')
    await settled()
    assert(!await tab.shows("wasn't sent"))
  }

  { // So is one whose text is dropped, since something such as a translator has changed the screen.
    const gig = await booked('Rally')
    const translate = () => tab.run('document.querySelector(".answer strong").textContent = "Ungaphakathi"')
    await tab.pressEarly(`/gigs/${gig}`, () => tab.type('.note input', 'Sick'), '.note button', '.no', translate)
    await isOut(cy, gig)
    await toShow("Your note for Rally wasn't sent.")
    assert(!await tab.shows('Your note is saved.'))
    await dismiss()
  }

  { // So is a No that's refused.
    const gig = await booked('Rally')
    const callOff = async () => leader('gigs/call_off', { seen: await leader('gigs/one', { id: gig }) })
    await tab.pressEarly(`/gigs/${gig}`, '.no', callOff)
    await toShow("Your No for Rally wasn't sent.")
    await dismiss()
  }

  { // A No that's left behind is named on that dancer's next screen, and on nobody else's.
    const gig = await booked('Rally')
    await tab.pressEarly(`/gigs/${gig}`, '.no', () => tab.visit('/healthz'))
    await ann.takePhone()
    await tab.visit(`/gigs/${gig}`)
    await settled()
    assert(!await tab.shows("wasn't sent") && await ann.answer(gig) === 'yes')
    await cy.takePhone()
    await tab.visit('/crew')
    await toShow("Your No for Rally wasn't sent.")
    await dismiss()
  }

  await ann.takePhone()

  { // Each No that breaks a set list asks, and says which gig it's about.
    const [rally, launch] = [await booked('Rally'), await booked('Launch')]
    await tab.pressEarly('/', onCard(launch, '.no'), onCard(rally, '.no'))
    await toShow('You tapped No for Launch.')
    await settled()
    await tab.press('dialog button:not(.danger)')
    await toShow('You tapped No for Rally.')
    await settled()
    await pullOut()
    await isOut(ann, rally)
    assert(!await tab.shows("wasn't sent") && await ann.answer(launch) === 'yes')
  }

  // A No after each button that a gig's screen has. The leader's has the most.
  await tab.visit('/healthz')
  await tab.call('account/sign_in', leaderLogin)
  const gig_id = await booked('Street bash')
  await invited('Di')
  const question = () => leader('replies/my_question', { gig_id })
  const buttons = '[...document.querySelectorAll("button")].filter(it => it.checkVisibility())'
  for (let at = 0, count = 1; at < count; at++) {
    await leader('replies/send', { seen: await question(), answer: 'yes' })
    const was = (await leader('gigs/one', { id: gig_id })).details
    await leader('gigs/update', { id: gig_id, change: { was, now: { ...was, venue: `Hall ${at}` } } })
    const pressIt = async () => {
      count = await tab.run(`${buttons}[${at}].dataset.chosen = "", ${buttons}.length`)
      await tab.press('[data-chosen]')
    }
    await tab.pressEarly(`/gigs/${gig_id}?pane=sets`, pressIt, '.no')
    await eventually(`a No after button ${at}`, () => tab.shows("You've said you can't."))
    assert.equal((await question()).my_answer, 'no')
  }
})
