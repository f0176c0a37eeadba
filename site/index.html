<!doctype html>
<html lang="en">
<head>
  <meta charset="utf-8">
  <meta name="viewport" content="width=device-width, initial-scale=1">
  <title>Who Can Dance Saturday</title>
  <link rel="icon" href="/icon.svg">
  <script>
    // Until the page's script comes, Stet holds just one press, and disables the other buttons. This
    // keeps every tap on a button that says `data-tap`, until src/early_taps.stet asks for them.
    {
      const loading = new AbortController(), early = { capture: true, signal: loading.signal }
      let buttons = [], typed = null

      const tapOf = button => {
        const { gigId, gigTitle } = button.closest('[data-gig-id]').dataset
        return { gig_id: gigId, gig: gigTitle, button: button.dataset.tap }
      }
      const isAnswer = tap => ['yes', 'no'].includes(tap.button)
      const replaces = (later, tap) =>
        later.gig_id === tap.gig_id && (later.button === tap.button || isAnswer(later) && isAnswer(tap))

      function keep(event, button) {
        event.preventDefault()
        event.stopImmediatePropagation()
        const tap = tapOf(button)
        for (const earlier of buttons) earlier.ariaBusy = null
        buttons = [...buttons.filter(earlier => !replaces(tap, tapOf(earlier))), button]
        for (const kept of buttons) kept.ariaBusy = 'true'

        // If this page goes first, the next one says what wasn't sent.
        const key = `unsent-taps ${button.closest('[data-user-id]').dataset.userId}`
        const stored = JSON.parse(sessionStorage[key] ?? '[]')
        sessionStorage[key] = JSON.stringify([...stored.filter(earlier => !replaces(tap, earlier)), tap])
      }

      addEventListener('click', event => {
        const button = event.target.closest('button')
        if (button?.dataset.tap) keep(event, button)

        // The press that Stet has held gives way, since it might leave the page, as for WhatsApp.
        else if (buttons.length && !event.isTrusted) event.stopImmediatePropagation()
      }, early)

      addEventListener('input', event => { if (event.isTrusted) typed = event.target.value }, early)
      addEventListener('beforeunload', event => { if (buttons.length) event.preventDefault() }, early)

      // A disabled button hears no tap.
      const enabler = new MutationObserver(() => {
        for (const button of document.querySelectorAll('[data-tap]:disabled')) button.disabled = false
      })
      enabler.observe(document, { subtree: true, attributeFilter: ['disabled'] })

      addEventListener('replay-taps', () => {
        loading.abort()
        enabler.disconnect()
        for (const button of buttons) {
          button.ariaBusy = null

          // Stet drops what was typed if its first draw differs from the server's.
          const hasLostText = button.form && typed !== null && button.form.elements[0].value !== typed
          if (!hasLostText) button.click()
        }
      }, early)
    }
  </script>
  %SCRIPTS%
  %STYLES%
</head>
<body></body>
</html>
