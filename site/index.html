<!doctype html>
<html lang="en">
<head>
  <meta charset="utf-8">
  <meta name="viewport" content="width=device-width, initial-scale=1">
  <title>Who Can Dance Saturday</title>
  <link rel="icon" href="/icon.svg">
  <script>
    // Until the page's script comes, Stet holds the first press to replay it, and disables the other
    // buttons. If a dancer taps No while their Yes is held, this has the No replayed in its place.
    {
      let tappedNo = null
      addEventListener('pointerup', ({ target }) => {
        tappedNo ??= target.closest('.answer .yes[aria-busy=true] + .no:disabled')
      }, true)
      addEventListener('click', event => {
        if (event.isTrusted || event.target !== tappedNo?.previousElementSibling) return
        event.stopImmediatePropagation()
        tappedNo.click()
        tappedNo = null
      }, true)
    }
  </script>
  %SCRIPTS%
  %STYLES%
</head>
<body></body>
</html>
