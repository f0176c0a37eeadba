// Named scenes for a script to play in Chromium, and the crews that they start from. A script's
// scenes share one server and one tab, so each posts its own gigs and says who has the tab.
import assert from 'node:assert/strict'
import { setTimeout as sleep } from 'node:timers/promises'
import { eventually, leaderLogin, site, withTab } from './phone.mjs'

const scenes = []

export function scene(name, play) { scenes.push({ name, play }) }

// Each scene is given the tab, and whatever `setUp` returns.
export async function playScenes(setUp) {
  await withTab(async (tab, log) => {
    const crew = await setUp(tab, log)
    for (const { name, play } of scenes) {
      console.log(name)
      await play({ tab, ...crew })
    }
  })
}

// A button on one gig's card, in the list of gigs.
export const onCard = (gig, button) => `.gig:has([href="/gigs/${gig}"]) ${button}`

// Stet drops a tap that comes within half a second of a save, or of a change under the finger.
export const settled = () => sleep(800)

async function send(name, args, cookie = '') {
  const headers = { 'content-type': 'application/json', origin: site, cookie }
  const reply = await fetch(`${site}/_calls/${name}`, { method: 'POST', headers, body: JSON.stringify(args) })
  assert(reply.ok, `${name} got ${reply.status}`)
  return reply
}

// Someone who calls the server apart from the tab, until they take it as a phone or a laptop.
async function person(tab, login) {
  const cookie = (await send('account/sign_in', login)).headers.getSetCookie().map(it => it.split(';')[0]).join('; ')
  const call = async (name, args = {}) => (await send(name, args, cookie)).json()
  const question = gig_id => call('replies/my_question', { gig_id })
  const answer = async gig => (await question(gig)).my_answer

  async function takeTab() {
    await tab.visit('/healthz')
    await tab.call('account/sign_in', login)
  }

  return {
    id: (await call('account/me')).id,
    call,
    answer,
    say: async (gig, answer) => call('replies/send', { seen: await question(gig), answer }),
    expectOut: gig => eventually('the No', async () => await answer(gig) === 'no'),
    takePhone: async () => { await tab.becomePhone(); await takeTab() },
    takeLaptop: async () => { await tab.becomeLaptop(); await takeTab() },
  }
}

// A leader who has no dancers or routines yet.
export async function leaderAlone(tab) {
  const leader = await person(tab, leaderLogin)
  const post = (title, day = '2999-01-01') =>
    leader.call('gigs/post', { details: { title, venue: 'Orlando', day, starts: '15:00' } })

  async function move(id, venue) {
    const was = (await leader.call('gigs/one', { id })).details
    await leader.call('gigs/update', { id, change: { was, now: { ...was, venue } } })
  }

  // The leader is in, and the venue has changed since, so they're offered "Got it".
  async function postMoved(title) {
    const gig = await post(title)
    await leader.say(gig, 'yes')
    await move(gig, 'Dube Hall')
    return gig
  }

  return { leader, post, move, postMoved }
}

// The small crew of src/sample_crews.tests.
export async function smallCrew(tab, log) {
  const alone = await leaderAlone(tab), { leader, post } = alone

  async function invite(name) {
    const login = { email: `${name.toLowerCase()}@example.com`, password: 'a-password' }
    const since = log().length
    await leader.call('people/invite', { name, email: login.email, role: 'dancer' })
    const [, code] = await eventually('the invitation', () => log().slice(since).match(/\/reset#([\w.-]+)/))
    await send('reset/set_password', { code, password: login.password })
    return person(tab, login)
  }

  const [ann, bo, cy] = [await invite('Ann'), await invite('Bo'), await invite('Cy')]
  const part = (id, name, ...dancers) => ({ id, name, known_by: dancers.map(it => it.id) })
  const record = (title, minutes, seconds, ...parts) =>
    leader.call('routines/add', { details: { title, minutes, seconds, parts } })
  const routine_ids = [
    await record('Solo', 1, 5, part(0, 'Lead', bo)),
    await record('Duet', 2, 10, part(0, 'Front', bo, cy), part(1, 'Back', ann)),
  ]

  // All three are in, and the main set needs Ann and Bo.
  async function postBooked(title) {
    const gig_id = await post(title)
    for (const dancer of [ann, bo]) await dancer.say(gig_id, 'yes')
    await leader.call('set_lists/add', { gig_id, plan: { routine_ids } })
    await cy.say(gig_id, 'yes')
    return gig_id
  }

  // The notes that the leader can read.
  const notes = async gig_id => (await leader.call('notes/of_gig', { gig_id })).map(it => it.text)

  return { ...alone, ann, bo, cy, invite, postBooked, notes }
}
