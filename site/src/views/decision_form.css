form { display: grid; gap: 0.75rem; max-width: none }
fieldset { min-width: 0; margin: 0; padding: 0; border: 0 }
legend { margin-bottom: 0.6rem; padding: 0; font-size: 0.9rem; font-weight: 600 }

.choices { display: grid; grid-template-columns: repeat(auto-fit, minmax(10.5rem, 1fr)); gap: 0.5rem }

/* Six don't fit in a row, so they take two of three. */
.choices:has(> :nth-child(6)) { grid-template-columns: repeat(auto-fit, minmax(min(15rem, 100%), 1fr)) }

.choice {
  position: relative;
  display: flex;
  align-items: start;
  gap: 0.4rem;
  margin: 0;
  padding: 0.6rem;
  border: 1px solid var(--border);
  border-radius: var(--radius);
  font-size: 0.85rem;
  line-height: 1.3;
  cursor: pointer;
}

.choice:has(:checked) { border-color: var(--tone); background: color-mix(in srgb, var(--tone) 8%, transparent) }
.choice:has(:disabled) { border-style: dashed; color: var(--muted-foreground); opacity: 1; cursor: default }
.choice input { flex: none; margin: 0.1rem 0 0 }

.choice em {
  position: absolute;
  top: -0.55rem;
  right: 0.6rem;
  padding: 0.05rem 0.45rem;
  border-radius: 1rem;
  background: var(--tone);
  color: var(--card);
  font-size: 0.7rem;
  font-style: normal;
  font-weight: 600;
}

strong { font-weight: 600 }
small { display: block; margin-top: 0.15rem; color: var(--muted-foreground); font-weight: 400 }
.hint { color: var(--foreground) }

.finish { display: flex; gap: 0.5rem }
.finish input { flex: 1; min-width: 0 }

.verdict {
  display: flex;
  align-items: center;
  gap: 0.75rem;
  padding: 0.75rem;
  border-radius: var(--radius);
  background: var(--success-soft);
}

.verdict > :global(svg) { flex: none; width: 1.5rem; height: 1.5rem; color: var(--success) }
.verdict > div { flex: 1; min-width: 0; overflow-wrap: anywhere }
