// A pantsula in a bucket hat and sneakers, in mid step. The shirt takes the color `--shirt`.
pub view Figure(...svg) {
  <svg class="figure" viewBox="0 0 44 60" aria-hidden="true" ...>
    <path class="trousers" d="M20 33 14 43 17 53M24 33 33 39 29 47"/>
    <path class="sneakers" d="M18 56H11M28 50 35 53"/>
    <path class="arms" d="M17 21 8 26 5 18M27 21 35 24 39 31"/>
    <path class="shirt" d="M15 18H29L27 34H17Z"/>
    <circle class="head" cx="22" cy="12" r="4.5"/>
    <path class="hat" d="M17.5 2.5 25.5 2 27 7 30 10 14 11 16.5 7.5Z"/>
  </svg>
}
