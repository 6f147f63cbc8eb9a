.episode { gap: 0.8rem; border-top: 3px solid var(--tone) }
h2 { color: var(--tone) }
h2 span { color: var(--foreground); font-weight: 400 }
.story { max-width: 54rem; margin: 0 }
