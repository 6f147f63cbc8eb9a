@import "stet/look";

@palette { color: #1d5f86; gray: cool }

:root {
  --radius: 8px;
  --font-heading: "Iowan Old Style", "Palatino Linotype", Palatino, Georgia, serif;

  /* The old gauge is copper and the new one is blue, wherever they appear. */
  --hand: light-dark(#b35c26, #e59560);
  --automatic: light-dark(#2b77ab, #62aee2);
  --moved: light-dark(#7a4fc4, #b497f2);
  --spread: light-dark(#12805f, #4cc79f);
  --clog: light-dark(#8f7200, #dcbc3c);
  --mismatch: light-dark(#c0344f, #f2849a);
  --corrected: light-dark(#ad2f9c, #ec8fdf);
  --nothing: light-dark(#66727f, #9aa6b2);

  --paper: light-dark(#f4f6f8, #10151a);
  --sky: #12303f;
  --hatch: repeating-linear-gradient(
    135deg,
    color-mix(in srgb, var(--nothing) 55%, transparent) 0 1px,
    transparent 1px 4px
  );

  /* A floor is striped, where a total is solid. */
  --stripes: repeating-linear-gradient(
    var(--automatic) 0 2px,
    color-mix(in srgb, var(--automatic) 18%, transparent) 2px 5px
  );
}

html, body { background: var(--paper) }
h1, h2 { font-family: var(--font-heading); font-weight: 600; letter-spacing: -0.01em }
h2 { margin: 0; font-size: 1.3rem }
h3 { margin: 0; font-family: var(--font-sans); font-size: 0.95rem }

/* An episode's kind or a value's origin sets the --tone that its marks are drawn in. */
[data-tone="observer"] { --tone: var(--hand) }
[data-tone="automatic"], [data-tone="at_least"] { --tone: var(--automatic) }
[data-tone="wrong_date"], [data-tone="moved"] { --tone: var(--moved) }
[data-tone="lumped"], [data-tone^="spread"] { --tone: var(--spread) }
[data-tone="clog"], [data-tone="scaled"] { --tone: var(--clog) }
[data-tone="corrected"] { --tone: var(--corrected) }
[data-tone="mismatch"] { --tone: var(--mismatch) }
[data-tone="skipped"], [data-tone="missing"] { --tone: var(--nothing) }

.sheet {
  --background: var(--card);
  display: grid;
  grid-template-columns: minmax(0, 1fr);
  align-content: start;
  gap: 1rem;
  padding: 1rem 1.25rem;
  background: var(--card);
  border: 1px solid var(--border);
  border-radius: 12px;
}

.sheet > header {
  display: flex;
  flex-wrap: wrap;
  align-items: center;
  justify-content: space-between;
  gap: 0.5rem 1rem;
}

/* The two records, side by side. */
.pair {
  --code-min-height: 19rem;
  --code-max-height: 19rem;
  display: grid;
  grid-template-columns: repeat(auto-fit, minmax(min(24rem, 100%), 1fr));
  gap: 1rem;
}

.notice {
  display: flex;
  flex-wrap: wrap;
  align-items: center;
  gap: 0.4rem 1rem;
  padding: 0.45rem 0.6rem 0.45rem 1rem;
  border-radius: var(--radius);
  background: color-mix(in srgb, var(--tone) 14%, var(--card));
  font-size: 0.9rem;
}

.notice button { background: var(--card); border: 1px solid var(--border) }
.notice p { flex: 1 1 20rem; margin: 0 }

/* A legend's entry, or any other word with a swatch before it. */
.keyed { display: inline-flex; align-items: center; gap: 0.4em; white-space: nowrap }
.keyed::before { content: ""; flex: none; width: 0.75em; height: 0.75em; border-radius: 2px; background: var(--tone) }
.keyed[data-tone="at_least"]::before { background: var(--stripes) }
.keyed[data-tone="missing"]::before { background: var(--hatch); outline: 1px solid var(--nothing); outline-offset: -1px }

/* An episode's number. */
.pin {
  display: inline-grid;
  flex: none;
  place-items: center;
  min-width: 1.5rem;
  height: 1.5rem;
  padding-inline: 0.2rem;
  border: 1.5px solid var(--tone);
  border-radius: 0.75rem;
  background: var(--tone);
  color: var(--card);
  font-size: 0.75rem;
  font-weight: 700;
  line-height: 1;
}

.pin.settled { background: var(--card); color: var(--tone) }

.legend { display: flex; flex-wrap: wrap; gap: 0.25rem 1rem; font-size: 0.8rem; color: var(--muted-foreground) }

@media (max-width: 40rem) {
  .sheet { padding: 0.9rem }
}
