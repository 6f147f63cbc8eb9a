.inner { width: 100%; max-width: 82rem; margin-inline: auto; padding-inline: 1.25rem }

.masthead {
  color: #fff;
  background:
    repeating-linear-gradient(104deg, transparent 0 17px, #ffffff0a 17px 18px),
    linear-gradient(100deg, var(--sky), #1b4a62);
}

.masthead .inner {
  display: flex;
  flex-wrap: wrap;
  align-items: end;
  justify-content: space-between;
  gap: 0 2rem;
}

hgroup { padding-block: 1.1rem }
h1 { font-size: 1.6rem; color: inherit }
hgroup p { color: #bcd5e2; font-size: 0.9rem }

nav { display: flex; align-items: end; gap: 0.5rem; max-width: 100% }
nav :global([role="tablist"]) { gap: 0.15rem; margin: 0; border: 0; box-shadow: none; counter-reset: step }

nav :global([role="tab"]) {
  height: auto;
  margin: 0;
  padding: 0.65rem 1rem;
  border: 0;
  border-radius: 8px 8px 0 0;
  box-shadow: none;
  color: #d5e6ee;
}

nav :global([role="tab"])::before { counter-increment: step; content: counter(step) / ""; opacity: 0.6 }
nav :global([role="tab"]:hover) { background: #ffffff1f }
nav :global([role="tab"][aria-selected="true"]) { background: var(--paper); color: var(--foreground) }

.history { display: flex; padding-bottom: 0.3rem }
.history button { color: #fff }
.history button:hover { background: #ffffff1f }

main, .screen { display: grid; grid-template-columns: minmax(0, 1fr); gap: 1rem }
main { padding-block: 1rem 3rem }
.screen { margin: 0; padding: 0 }

@media (max-width: 40rem) {
  .inner { padding-inline: 0.6rem }
  h1 { font-size: 1.2rem }
  hgroup p { font-size: 0.8rem }
  hgroup { padding: 0.8rem 4.5rem 0.8rem 0 }
  nav, nav :global([role="tablist"]) { width: 100% }
  nav :global([role="tab"]) { flex: auto; justify-content: center; padding-inline: 0.4rem; font-size: 0.85rem }
  nav :global([role="tab"])::before { content: none }
  .history { position: absolute; top: 0.5rem; right: 0.4rem }
}
