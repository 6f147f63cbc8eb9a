.strip { overflow-x: auto; border: 1px solid var(--border); border-radius: var(--radius) }

table { width: 100%; min-width: calc(7rem + var(--columns) * 4rem); margin: 0; table-layout: fixed; border-collapse: collapse; font-size: 0.85rem }
th, td { height: auto; padding: 0.25rem 0; border: 0; text-align: center; font-variant-numeric: tabular-nums }
tr > :not(:first-child) { border-inline-start: 1px dashed var(--border) }
thead :is(th, td) { background: var(--muted); font-weight: 600; color: var(--foreground) }

tr > :first-child {
  position: sticky;
  left: 0;
  z-index: 1;
  width: 7rem;
  padding-inline-start: 0.6rem;
  text-align: start;
  font-weight: 400;
  color: var(--muted-foreground);
}

tbody th { background: var(--card) }
.absent { color: var(--muted-foreground); font-style: italic }

.neighbor { color: var(--muted-foreground); background: color-mix(in srgb, var(--muted) 70%, transparent) }
.neighbor > * { opacity: 0.4 }
thead .neighbor { color: var(--muted-foreground); font-weight: 400 }

.outcome > * { border-top: 1px solid var(--border) }
.outcome th { color: var(--foreground); font-weight: 600 }
.outcome td[data-tone] { color: var(--tone); font-weight: 700 }
.becomes { display: inline-block; color: var(--muted-foreground); translate: 0 -0.6rem }

.hours > * { padding-block: 0; vertical-align: top }
.hours th { padding-top: 0.3rem }
svg { display: block; width: 100%; height: 2.75rem }
.rain { fill: var(--automatic); opacity: 0.6 }
.unreported { fill: var(--nothing); opacity: 0.2; shape-rendering: crispEdges }

.glasses td { padding-top: 0.5rem; line-height: 0; white-space: nowrap }

/* A measuring glass, with its graduations drawn over the water. */
.glass {
  position: relative;
  display: inline-block;
  width: min(21%, 1.9rem);
  height: 4.75rem;
  margin-inline: 2.5%;
  overflow: hidden;
  border: 1px solid color-mix(in srgb, var(--tone) 55%, transparent);
  border-top: 0;
  border-radius: 0 0 6px 6px;
  background: color-mix(in srgb, var(--tone) 6%, transparent);
}

.glass::after {
  content: "";
  position: absolute;
  inset: 0 65% 0 0;
  background: linear-gradient(color-mix(in srgb, var(--foreground) 30%, transparent) 1px, transparent 1px) 0 0 / 100% 12.5%;
}

.glass.unread { --tone: var(--nothing); border-style: dashed; background: var(--hatch) }
.glass.unread::after { content: none }
.water { position: absolute; inset: auto 0 0; background: var(--tone) }
.glass[data-tone="at_least"] { border-style: dashed }
.glass[data-tone="at_least"] .water { background: var(--stripes) }

@media (max-width: 40rem) {
  table { min-width: calc(5.6rem + var(--days) * 3.7rem); font-size: 0.78rem }
  tr > :first-child { width: 5.6rem; padding-inline-start: 0.4rem }
  .neighbor { display: none }
}

@media (prefers-reduced-motion: no-preference) {
  .water { transition: height 0.45s ease-out, background-color 0.45s }
}
