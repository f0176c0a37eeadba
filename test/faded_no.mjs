#!/usr/bin/env node
// "No, I can't" mustn't fade once something else has been saved, or a dancer may think that they can
// no longer pull out.
import assert from 'node:assert/strict'
import { setTimeout as sleep } from 'node:timers/promises'
import { leaderAlone, onCard, playScenes, scene } from './helpers/scenes.mjs'

async function expectNoneFaded(tab) {
  await sleep(600)
  const opacities = await tab.run('[...document.querySelectorAll("button.no")].map(no => getComputedStyle(no).opacity)')
  assert.deepEqual([...new Set(opacities)], ['1'])
}

scene('No looks as it did after "Got it", and after a note', async ({ tab, leader, postMoved }) => {
  await leader.takeLaptop()
  await tab.pressEarly(`/gigs/${await postMoved('Rally')}`, '.got-it')
  await tab.expectDone('Got it', '!!document.querySelector(".call .badge.success")')
  await expectNoneFaded(tab)
  await tab.type('.note input', 'Late')
  await tab.press('.note button')
  await tab.expectDone('a note', 'document.body.innerText.includes("Your note is saved.")')
  await expectNoneFaded(tab)
})

scene("every gig's No looks as it did after a Yes on the list", async ({ tab, leader, post }) => {
  await leader.takeLaptop()
  const [rally, market] = [await post('Rally'), await post('Market')]
  for (const gig of [rally, market]) await leader.say(gig, 'no')
  await tab.pressEarly('/', onCard(rally, '.yes'))
  await tab.expectDone('a yes on the list', `document.querySelector('${onCard(rally, '.yes')}').ariaPressed === "true"`)
  await expectNoneFaded(tab)
})

await playScenes(leaderAlone)
