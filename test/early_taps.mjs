#!/usr/bin/env node
// A dancer taps several things before the page's script has come. Each has to be carried out once it
// has, or else the screen has to say which wasn't sent.
import assert from 'node:assert/strict'
import { eventually, leader as leaderLogin, site, withTab } from './helpers/phone.mjs'

// Returns a function that calls the server as this person, apart from the tab.
async function signedIn(login) {
  const post = (name, args, cookie = '') => fetch(`${site}/_calls/${name}`, {
    method: 'POST', headers: { 'content-type': 'application/json', origin: site, cookie }, body: JSON.stringify(args),
  })
  const cookie = (await post('account/sign_in', login)).headers.getSetCookie().map(it => it.split(';')[0]).join('; ')
  return async (name, args = {}) => {
    const reply = await post(name, args, cookie)
    assert(reply.ok, `${name} got ${reply.status}`)
    return reply.json()
  }
}

await withTab(async (tab, log) => {
  const leader = await signedIn(leaderLogin)

  async function invited(name) {
    const login = { email: `${name.toLowerCase()}@example.com`, password: 'a-password' }
    const since = log().length
    await leader('people/invite', { name, email: login.email, role: 'dancer' })
    const [, code] = await eventually('the invitation', () => log().slice(since).match(/\/reset#([\w.-]+)/))
    await tab.call('reset/set_password', { code, password: login.password })
    const call = await signedIn(login)
    const question = gig_id => call('replies/my_question', { gig_id })
    return {
      id: (await call('account/me')).id,
      call,
      takePhone: async () => { await tab.visit('/healthz'); await tab.call('account/sign_in', login) },
      say: async (gig, answer) => call('replies/send', { seen: await question(gig), answer }),
      answer: async gig => (await question(gig)).my_answer,
    }
  }

  const [ann, bo, cy] = [await invited('Ann'), await invited('Bo'), await invited('Cy')]
  const record = (title, ...parts) => leader('routines/add', {
    details: { title, minutes: 1, parts: parts.map((who, id) => ({ id, name: `Part ${id}`, known_by: who.map(it => it.id) })) },
  })
  const routine_ids = [await record('Solo', [bo]), await record('Duet', [bo, cy], [ann])]
  const post = (title, day) => leader('gigs/post', { details: { title, venue: 'Orlando', day, starts: '15:00' } })

  // Everyone is in, and the set list needs Ann and Bo.
  async function booked(title) {
    const gig_id = await post(title, '2999-01-01')
    for (const dancer of [ann, bo, cy]) await dancer.say(gig_id, 'yes')
    await leader('set_lists/add', { gig_id, plan: { routine_ids } })
    return gig_id
  }

  const onCard = (gig, button) => `.gig:has([href="/gigs/${gig}"]) ${button}`
  const isOut = (dancer, gig) => eventually('the No', async () => await dancer.answer(gig) === 'no')
  const notes = async gig_id => (await leader('notes/of_gig', { gig_id })).map(it => it.text)
  const toShow = text => eventually(`"${text}"`, () => tab.shows(text))

  async function pullOut() {
    await toShow('Pull out of this gig?')
    await tab.press('dialog .danger')
  }

  await tab.becomePhone()
  await ann.takePhone()

  { // A Yes for one gig, and then a No for another.
    const [bash, market] = [await booked('Street bash'), await post('Market', '2999-01-02')]
    await tab.pressEarly('/', onCard(market, '.yes'), onCard(bash, '.no'))
    await pullOut()
    await isOut(ann, bash)
    assert.equal(await ann.answer(market), 'yes')
    await toShow('Main set is broken')
    assert(!await tab.shows("wasn't sent"))
  }

  await cy.takePhone()

  { // A note, and then a No.
    const bash = await booked('Street bash')
    await tab.pressEarly(`/gigs/${bash}`, () => tab.type('.note input', 'Sick, cannot come'), '.note button', '.no')
    await isOut(cy, bash)
    await toShow('Your note is saved.')
    assert(!await tab.shows("wasn't sent"))
  }
})
