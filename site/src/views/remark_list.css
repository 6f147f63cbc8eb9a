.remarks { font-size: 0.85rem }
h3 { margin: 0; font-size: 0.95rem }
p { margin: 0.2rem 0 0 }
li { display: flex; align-items: center; gap: 0.6rem; min-height: 2.4rem; padding-block: 0.2rem }
code { min-width: 0; overflow-wrap: anywhere }
li > span { white-space: nowrap }
