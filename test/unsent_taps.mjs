#!/usr/bin/env node
// A tap that's made before the page's script has come may be refused or lost. The screen then has to
// say so.
import assert from 'node:assert/strict'
import { eventually } from './helpers/phone.mjs'
import { onCard, playScenes, scene, settled, smallCrew } from './helpers/scenes.mjs'

async function pressToClearWarning(tab, button) {
  await settled()
  await tab.press(button)
  await eventually('the warning to go', async () => !await tab.shows("wasn't sent"))
}

const dismiss = tab => pressToClearWarning(tab, '.unsent button')

scene("a refused Yes is named until it's done, and doesn't stop a No", async ({ tab, cy, post, move, postBooked }) => {
  await cy.takePhone()
  const [bash, market] = [await postBooked('Street bash'), await post('Market', '2999-01-02')]
  await tab.pressEarly('/', onCard(market, '.yes'), onCard(bash, '.no'), () => move(market, 'Dube'))
  await cy.expectOut(bash)
  await tab.expectText("Your Yes for Market wasn't sent.")
  await pressToClearWarning(tab, onCard(market, '.yes'))
  assert.equal(await cy.answer(market), 'yes')
})

scene('a refused No is named', async ({ tab, leader, cy, postBooked }) => {
  await cy.takePhone()
  const gig = await postBooked('Rally')
  const callOff = async () => leader.call('gigs/call_off', { seen: await leader.call('gigs/one', { id: gig }) })
  await tab.pressEarly(`/gigs/${gig}`, '.no', callOff)
  await tab.expectText("Your No for Rally wasn't sent.")
  await dismiss(tab)
})

scene("a No that's left behind is named to that dancer alone", async ({ tab, ann, cy, postBooked }) => {
  await cy.takePhone()
  const gig = await postBooked('Rally')
  await tab.pressEarly(`/gigs/${gig}`, '.no', () => tab.visit('/healthz'))
  await ann.takePhone()
  await tab.visit(`/gigs/${gig}`)
  await settled()
  assert(!await tab.shows("wasn't sent") && await ann.answer(gig) === 'yes')
  await cy.takePhone()
  await tab.visit('/crew')
  await tab.expectText("Your No for Rally wasn't sent.")
  await dismiss(tab)
})

scene('"Got it" is refused if the call changed while it waited', async ({ tab, leader, move, postMoved }) => {
  await leader.takeLaptop()
  const gig_id = await postMoved('Rally')
  await tab.pressEarly(`/gigs/${gig_id}`, '.got-it', () => move(gig_id, 'Jabulani'))
  await tab.expectDone('a stale Got it', 'document.body.innerText.includes("Look again")')
  const { differences } = await leader.call('call_sheets/mine', { gig_id })
  assert.deepEqual(differences, [{ venue: ['Jabulani', 'Orlando'] }])
  await tab.expectText("Your “Got it” for Rally wasn't sent.")
  await dismiss(tab)
})

scene("a note that's too long is named until that's dismissed, even after a reload", async ({ tab, cy, postBooked }) => {
  await cy.takePhone()
  const gig = await postBooked('Rally')
  await tab.pressEarly(`/gigs/${gig}`, () => tab.type('.note input', 'Sick. '.repeat(30)), '.note button', '.no')
  await cy.expectOut(gig)
  await tab.expectText("Your note for Rally wasn't sent.")
  await tab.visit('/')
  await tab.expectText("Your note for Rally wasn't sent.")
  await dismiss(tab)
  await tab.visit('/')
  await settled()
  assert(!await tab.shows("wasn't sent"))
})

// Stet drops what was typed if something, such as a translator, has changed the screen.
scene('a note whose text is dropped is named', async ({ tab, cy, postBooked }) => {
  await cy.takePhone()
  const gig = await postBooked('Rally')
  const translate = () => tab.run('document.querySelector(".answer strong").textContent = "Ungaphakathi"')
  await tab.pressEarly(`/gigs/${gig}`, () => tab.type('.note input', 'Sick'), '.note button', '.no', translate)
  await cy.expectOut(gig)
  await tab.expectText("Your note for Rally wasn't sent.")
  assert(!await tab.shows('Your note is saved.'))
  await dismiss(tab)
})

await playScenes(smallCrew)
