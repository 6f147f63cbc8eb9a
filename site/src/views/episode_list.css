.queue { gap: 0.6rem }

ol { margin: 0 -0.6rem; padding: 2px; max-height: 28rem; overflow-y: auto; list-style: none }
li { margin: 0 }

li button {
  display: flex;
  align-items: center;
  gap: 0.7rem;
  width: 100%;
  height: 100%;
  padding: 0 0.6rem;
  border-radius: var(--radius);
  text-align: start;
}

li button:hover { background: var(--muted) }
li button[aria-current="true"] { background: color-mix(in srgb, var(--tone) 13%, transparent) }

.what { display: grid; flex: 1; line-height: 1.3 }
.what strong { font-weight: 600 }
.what small { color: var(--muted-foreground) }
.done { color: var(--success) }

.tally { color: var(--muted-foreground); font-size: 0.85rem }
progress { width: 100%; height: 0.3rem }

@media (max-width: 60rem) {
  ol { max-height: 13rem }
}
