p { margin: 0 }

.datings { display: grid; grid-template-columns: repeat(auto-fit, minmax(16rem, 1fr)); gap: 1rem }
figure { margin: 0 }
figcaption { margin-top: 1.4rem; font-size: 0.85rem; font-weight: 600; text-align: center; color: inherit }

.bars { display: flex; height: 8rem; border-bottom: 1px solid var(--muted-foreground) }
.trial { position: relative; display: flex; flex: 1; align-items: end }
.trial:hover { background: var(--muted) }
.trial > div { flex: 1; margin-inline: 10%; border-radius: 2px 2px 0 0; background: var(--nothing); opacity: 0.45 }
.trial.stated > div { background: var(--hand); opacity: 1 }
.trial.better > div { background: var(--spread); opacity: 1 }
.trial span { position: absolute; top: calc(100% + 0.2rem); color: var(--muted-foreground); font-size: 0.75rem }
