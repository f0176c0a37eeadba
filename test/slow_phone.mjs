#!/usr/bin/env node
// On a slow phone, the screen that the server drew shows for a while before its script comes. This
// checks that each screen's ordinary buttons can already be used, which Stet sees to. early_taps.mjs
// has the four that site/index.html keeps.
import assert from 'node:assert/strict'
import { eventually, site } from './helpers/phone.mjs'
import { leaderAlone, playScenes, scene } from './helpers/scenes.mjs'

// A press is dropped on any screen that the page first draws differently from the server. The menu
// is on all of them. The screens that need `Staff` to load aren't drawn by the server.
scene('the menu opens on every screen', async ({ tab, leader, post, postMoved }) => {
  await leader.takeLaptop()

  // The list of gigs then has a card for a yes, one for a no, and one with a call to check.
  const id = await post('Rally')
  await leader.say(id, 'no')
  await leader.say(await post('Market'), 'yes')
  await postMoved('Launch')

  const gig = `/gigs/${id}`
  const panes = ['routines', 'sets', 'replies'].map(pane => `${gig}?pane=${pane}`)
  const forms = ['/gigs/new', `${gig}/edit`, `${gig}/sets/new`, '/routines/new', '/account']
  for (const path of ['/', '/gigs/past', '/routines', '/crew', ...panes, ...forms]) {
    await tab.pressEarly(path, '[aria-label="Your menu"]')
    await tab.expectDone(`an early press at ${path}`, 'document.body.innerText.includes("Sign out")')
  }
})

scene('"Reuse a set list" opens', async ({ tab, leader, post }) => {
  await leader.takeLaptop()
  await tab.pressEarly(`/gigs/${await post('Rally')}?pane=sets`, '.pane .row > button')
  await tab.expectDone('an early Reuse', 'document.body.innerText.includes("no set lists at other gigs")')
})

scene('"Share on WhatsApp" has the link to the gig', async ({ tab, leader, post }) => {
  await leader.takeLaptop()
  const gig = `/gigs/${await post('Rally')}`
  await tab.pressEarly(gig, '.tools > :first-child')
  const shared = new URL(await eventually('WhatsApp', () => tab.whatsAppAddress()))
  assert.equal(shared.searchParams.get('text').split('Answer here: ')[1], site + gig)
})

await playScenes(leaderAlone)
