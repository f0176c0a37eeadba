<!doctype html>
<html lang="en">
<head>
  <meta charset="utf-8">
  <meta name="viewport" content="width=device-width, initial-scale=1">
  <title>Who Can Dance Saturday</title>
  <link rel="icon" href="/icon.svg">
  <script>
    // Until the page's script comes, Stet holds the first press to replay it, and disables the other
    // buttons. If a dancer taps No while their Yes or their Got it is held, this has the No replayed
    // in its place.
    {
      let tappedNo = null, held = null
      addEventListener('pointerup', ({ target }) => {
        const no = target.closest('.answer .no:disabled')
        const busy = no?.closest('.poster, .reply').querySelector(':is(.yes, .got-it)[aria-busy=true]')
        if (busy && !tappedNo) [tappedNo, held] = [no, busy]
      }, true)
      addEventListener('click', event => {
        if (event.isTrusted || event.target !== held) return
        event.stopImmediatePropagation()
        tappedNo.click()
        tappedNo = held = null
      }, true)
    }
  </script>
  %SCRIPTS%
  %STYLES%
</head>
<body></body>
</html>
