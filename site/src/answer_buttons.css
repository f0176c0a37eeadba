.answer { display: grid; gap: .6rem }
strong { font-size: 1.05rem }
small { display: block }
.choices { display: grid; grid-template-columns: 1fr 1fr; gap: .5rem }
button { min-height: 2.9rem; font-weight: 600 }
.yes[aria-pressed=true] { background: #16733c; border-color: transparent; color: white }
.no[aria-pressed=true] { background: #b92716; border-color: transparent; color: white }
