.inner { width: 100%; max-width: 82rem; margin-inline: auto; padding-inline: 1.25rem }

.masthead {
  color: #fff;
  background:
    repeating-linear-gradient(104deg, transparent 0 17px, #ffffff0a 17px 18px),
    linear-gradient(100deg, var(--sky), #1b4a62);
}

.masthead .inner {
  display: flex;
  flex-wrap: wrap;
  align-items: end;
  justify-content: space-between;
  gap: 0 2rem;
}

hgroup { padding-block: 1.1rem }
h1 { font-size: 1.6rem; color: inherit }
hgroup p { color: #bcd5e2; font-size: 0.9rem }

.history { display: flex; padding-bottom: 0.3rem }
.history button { color: #fff }
.history button:hover { background: #ffffff1f }

main { display: grid; grid-template-columns: minmax(0, 1fr); gap: 1rem; padding-block: 1rem 4rem }

@media (max-width: 40rem) {
  .inner { padding-inline: 0.6rem }
  h1 { font-size: 1.3rem }
}
