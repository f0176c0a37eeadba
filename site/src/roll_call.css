.roll { --column-width: 12rem }
li { flex-wrap: nowrap; align-items: center }
li > div { flex: 1 1 0; min-width: 0; overflow-wrap: anywhere }
b { font-weight: 500 }
q { font-size: .875rem; font-style: italic }
