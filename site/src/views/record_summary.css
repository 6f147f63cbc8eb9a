.summary { margin: 0 }
.problems { padding: 0.6rem 0.8rem; border-radius: var(--radius); background: var(--warning-soft); font-size: 0.85rem }
ul { max-height: 9rem; margin: 0.3rem 0 0; padding: 0; overflow: auto; list-style: none }
li { margin: 0.2rem 0; overflow-wrap: anywhere }
