#!/usr/bin/env node
// Each Yes, No, "Got it" and "Save note" that's tapped before the page's script has come is carried
// out once it has. unsent_taps.mjs has those that can't be, and slow_phone.mjs the other buttons.
import assert from 'node:assert/strict'
import { eventually } from './helpers/phone.mjs'
import { onCard, playScenes, scene, settled, smallCrew } from './helpers/scenes.mjs'

const isPressed = button => `document.querySelector(${JSON.stringify(button)}).ariaPressed === "true"`

async function pullOut(tab) {
  await tab.expectText('Pull out of this gig?')
  await tab.press('dialog .danger')
}

// ## Answers

scene("the last answer on a gig's screen is saved", async ({ tab, leader, post }) => {
  await leader.takeLaptop()
  for (const answers of [['no'], ['yes'], ['yes', 'no']]) {
    const [gig, last] = [await post('Rally'), answers.at(-1)]
    await tab.pressEarly(`/gigs/${gig}`, ...answers.map(answer => `button.${answer}`))
    await tab.expectDone(`an early ${answers}`, isPressed(`button.${last}`))
    assert.equal(await leader.answer(gig), last)
  }
})

scene('the last answer on the list of gigs is saved', async ({ tab, leader, post }) => {
  await leader.takeLaptop()
  const gig = await post('Rally')
  await tab.pressEarly('/', onCard(gig, '.yes'), onCard(gig, '.no'))
  await tab.expectDone('an early yes,no', isPressed(onCard(gig, '.no')))
  assert.equal(await leader.answer(gig), 'no')
})

scene('a Yes for one gig and a No for another are both saved', async ({ tab, ann, post, postBooked }) => {
  await ann.takePhone()
  const [bash, market] = [await postBooked('Street bash'), await post('Market', '2999-01-02')]
  await tab.pressEarly('/', onCard(market, '.yes'), onCard(bash, '.no'))
  await pullOut(tab)
  await ann.expectOut(bash)
  assert.equal(await ann.answer(market), 'yes')
  await tab.expectText('Main set is broken')
  assert(!await tab.shows("wasn't sent"))
})

scene('of drawn taps on three gigs, the last for each is its answer', async ({ tab, cy, post, postBooked }) => {
  await cy.takePhone()
  let seed = 1
  const below = limit => (seed = seed * 48271 % 2147483647) % limit
  const gigs = [await postBooked('Rally'), await post('Launch', '2999-01-02'), await post('Wedding', '2999-01-03')]
  const answers = async () => `${await Promise.all(gigs.map(cy.answer))}`
  for (let round = 0; round < 6; round++) {
    const taps = Array.from({ length: 2 + below(4) }, () => [gigs[below(3)], ['yes', 'no'][below(2)]])
    const wanted = await Promise.all(gigs.map(gig => taps.findLast(tap => tap[0] === gig)?.[1] ?? cy.answer(gig)))
    await tab.pressEarly('/', ...taps.map(([gig, answer]) => onCard(gig, `.${answer}`)))
    await eventually(`round ${round} to give ${wanted}`, async () => await answers() === `${wanted}`)
    await settled()
    assert(await answers() === `${wanted}` && !await tab.shows("wasn't sent"))
  }
})

scene('each No that breaks a set list asks, and names its gig', async ({ tab, ann, postBooked }) => {
  await ann.takePhone()
  const [rally, launch] = [await postBooked('Rally'), await postBooked('Launch')]
  await tab.pressEarly('/', onCard(launch, '.no'), onCard(rally, '.no'))
  await tab.expectText('You tapped No for Launch.')
  await settled()
  await tab.press('dialog button:not(.danger)')
  await tab.expectText('You tapped No for Rally.')
  await settled()
  await pullOut(tab)
  await ann.expectOut(rally)
  assert(!await tab.shows("wasn't sent") && await ann.answer(launch) === 'yes')
})

// ## Calls

scene('"Got it" confirms the call', async ({ tab, leader, postMoved }) => {
  await leader.takeLaptop()
  await tab.pressEarly(`/gigs/${await postMoved('Rally')}`, '.got-it')
  await tab.expectDone('an early Got it', '!!document.querySelector(".call .badge.success")')
})

scene('a No after "Got it" is saved', async ({ tab, leader, postMoved }) => {
  await leader.takeLaptop()
  const gig = await postMoved('Rally')
  await tab.pressEarly(`/gigs/${gig}`, '.got-it', 'button.no')
  await tab.expectDone('a no after an early Got it', isPressed('button.no'))
  assert.equal(await leader.answer(gig), 'no')
})

// ## Notes

scene('a note and then a No are both saved', async ({ tab, cy, postBooked, notes }) => {
  await cy.takePhone()
  const gig = await postBooked('Street bash')
  await tab.pressEarly(`/gigs/${gig}`, () => tab.type('.note input', 'Sick, cannot come'), '.note button', '.no')
  await cy.expectOut(gig)
  await tab.expectText('Your note is saved.')
  assert.deepEqual(await notes(gig), ['Sick, cannot come'])
  assert(!await tab.shows("wasn't sent"))
})

scene("a note that's sent by Enter is saved", async ({ tab, cy, postBooked, notes }) => {
  await cy.takePhone()
  const gig = await postBooked('Rally')
  await tab.pressEarly(`/gigs/${gig}`, () => tab.type('.note input', 'Late'), () => tab.pressEnter(), '.yes')
  await eventually('the note', async () => `${await notes(gig)}` === 'Late')
})

scene('a Yes after a No removes the note, and says so', async ({ tab, cy, postBooked, notes }) => {
  await cy.takePhone()
  const gig_id = await postBooked('Street bash')
  await cy.say(gig_id, 'no')
  await cy.call('notes/write', { gig_id, change: { was: '', now: 'Funeral' } })
  await tab.pressEarly('/', onCard(gig_id, '.yes'))
  await tab.expectText("You're in for Street bash, so your note has been removed.")
  assert.equal(await cy.answer(gig_id), 'yes')
  assert.deepEqual(await notes(gig_id), [])
  assert(!await tab.shows("wasn't sent"))
})

scene('a note and then "Got it" are both saved', async ({ tab, leader, bo, postBooked, notes }) => {
  await bo.takePhone()
  const gig_id = await postBooked('Street bash')
  await tab.pressEarly(`/gigs/${gig_id}`, () => tab.type('.note input', 'Bringing the speaker'), '.note button', '.got-it')
  await tab.expectText('Your note is saved.')
  await tab.expectDone('Got it', 'document.querySelector(".call .badge")?.textContent === "Confirmed"')
  assert.deepEqual(await notes(gig_id), ['Bringing the speaker'])
  assert.deepEqual((await leader.call('unconfirmed/of_gig', { gig_id })).map(it => it.dancer.name), ['Ann'])
  assert(!await tab.shows("wasn't sent"))
})

// ## After any other button

// The leader's screen has the most buttons, and a silent dancer adds a nudge.
scene("a No after each button on a gig's screen is saved", async ({ tab, leader, invite, move, postBooked }) => {
  await leader.takePhone()
  const gig = await postBooked('Street bash')
  await invite('Di')
  const buttons = '[...document.querySelectorAll("button")].filter(it => it.checkVisibility())'
  for (let at = 0, count = 1; at < count; at++) {
    await leader.say(gig, 'yes')
    await move(gig, `Hall ${at}`)
    const pressIt = async () => {
      count = await tab.run(`${buttons}[${at}].dataset.chosen = "", ${buttons}.length`)
      await tab.press('[data-chosen]')
    }
    await tab.pressEarly(`/gigs/${gig}?pane=sets`, pressIt, '.no')
    await eventually(`a No after button ${at}`, () => tab.shows("You've said you can't."))
    assert.equal(await leader.answer(gig), 'no')
  }
})

await playScenes(smallCrew)
