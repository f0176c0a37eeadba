#!/usr/bin/env node
// On a slow phone, the screen that the server drew shows for a while before its script comes. This
// holds the script back in Chromium, and checks that the screen can already be used.
import assert from 'node:assert/strict'
import { setTimeout as sleep } from 'node:timers/promises'
import { eventually, site, withTab } from './helpers/phone.mjs'

await withTab(async tab => {
  const details = { title: 'Bash', venue: 'Orlando', day: '2999-01-01', starts: '15:00' }
  const gigId = await tab.call('gigs/post', { details })
  const gig = `/gigs/${gigId}`

  await tab.pressEarly(gig, 'button.no')
  await tab.expectDone('an early no', '!!document.querySelector("button.no[aria-pressed=true]")')
  assert.equal((await tab.call('replies/my_question', { gig_id: gigId })).my_answer, 'no')

  for (const answers of [['yes'], ['yes', 'no']]) {
    const [gig_id, last] = [await tab.call('gigs/post', { details }), answers.at(-1)]
    await tab.pressEarly(`/gigs/${gig_id}`, ...answers.map(answer => `button.${answer}`))
    await tab.expectDone(`an early ${answers}`, `!!document.querySelector("button.${last}[aria-pressed=true]")`)
    assert.equal((await tab.call('replies/my_question', { gig_id })).my_answer, last)
  }

  // The first screen's buttons sit in other markup. An earlier day puts this gig first.
  const listed = await tab.call('gigs/post', { details: { ...details, day: '2998-01-01' } })
  await tab.pressEarly('/', 'button.yes', 'button.no')
  await tab.expectDone('an early yes,no on the list', 'document.querySelector("button.no").ariaPressed === "true"')
  assert.equal((await tab.call('replies/my_question', { gig_id: listed })).my_answer, 'no')

  // The leader is in, and the venue has changed since.
  const moved = async () => {
    const gig_id = await tab.call('gigs/post', { details })
    await tab.call('replies/send', { seen: await tab.call('replies/my_question', { gig_id }), answer: 'yes' })
    await move(gig_id, 'Dube Hall')
    return gig_id
  }
  const move = async (id, venue) => {
    const was = (await tab.call('gigs/one', { id })).details
    await tab.call('gigs/update', { id, change: { was, now: { ...was, venue } } })
  }

  await tab.pressEarly(`/gigs/${await moved()}`, '.got-it')
  await tab.expectDone('an early Got it', '!!document.querySelector(".call .badge.success")')

  const left = await moved()
  await tab.pressEarly(`/gigs/${left}`, '.got-it', 'button.no')
  await tab.expectDone('a no after an early Got it', '!!document.querySelector("button.no[aria-pressed=true]")')
  assert.equal((await tab.call('replies/my_question', { gig_id: left })).my_answer, 'no')

  // A No looks as it did after other things have been saved, and so does every other gig's.
  const looks = () => tab.run(`[...new Set([...document.querySelectorAll("button.no")].map(
    no => getComputedStyle(no).opacity))].join()`)
  await tab.pressEarly(`/gigs/${await moved()}`, '.got-it')
  await tab.expectDone('Got it', '!!document.querySelector(".call .badge.success")')
  await sleep(600)
  assert.equal(await looks(), '1')
  await tab.type('.note input', 'Late')
  await tab.press('.note button')
  await tab.expectDone('a note', 'document.body.innerText.includes("Your note is saved.")')
  await sleep(600)
  assert.equal(await looks(), '1')
  await tab.pressEarly('/', 'button.yes')
  await tab.expectDone('a yes on the list', 'document.querySelector("button.yes").ariaPressed === "true"')
  await sleep(600)
  assert.equal(await looks(), '1')

  // A press that's held mustn't confirm a call that changed while it waited.
  const movedAgain = await moved()
  await tab.pressEarly(`/gigs/${movedAgain}`, '.got-it', () => move(movedAgain, 'Jabulani'))
  await tab.expectDone('a stale Got it', 'document.body.innerText.includes("Look again")')
  const { differences } = await tab.call('call_sheets/mine', { gig_id: movedAgain })
  assert.deepEqual(differences, [{ venue: ['Jabulani', 'Orlando'] }])

  // A press is dropped on any screen that the page first draws differently from the server. The
  // menu is on all of them. The screens that need `Staff` to load aren't drawn by the server.
  const panes = ['routines', 'sets', 'replies'].map(pane => `${gig}?pane=${pane}`)
  const forms = ['/gigs/new', `${gig}/edit`, `${gig}/sets/new`, '/routines/new', '/account']
  for (const path of ['/', '/gigs/past', '/routines', '/crew', ...panes, ...forms]) {
    await tab.pressEarly(path, '[aria-label="Your menu"]')
    await tab.expectDone(`an early press at ${path}`, 'document.body.innerText.includes("Sign out")')
  }

  await tab.pressEarly(`${gig}?pane=sets`, '.pane .row > button')
  await tab.expectDone('an early Reuse', 'document.body.innerText.includes("no set lists at other gigs")')

  await tab.pressEarly(gig, '.tools > :first-child')
  const shared = new URL(await eventually('WhatsApp', () => tab.whatsAppAddress()))
  assert.equal(shared.searchParams.get('text').split('Answer here: ')[1], site + gig)
})
