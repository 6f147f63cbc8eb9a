.episode { gap: 0.8rem; border-top: 3px solid var(--tone) }
h2 { color: var(--tone) }
h2 span { color: var(--foreground); font-weight: 400 }
.story { max-width: 54rem; margin: 0 }
.lost-hours { max-height: 6lh; margin: -0.4rem 0 0; overflow-y: auto; font-size: 0.9rem }
h2:focus { outline: none }
.sum { margin: -0.3rem 0 0; color: var(--spread); font-size: 0.9rem; font-weight: 600; text-align: end }
