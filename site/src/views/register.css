.register { max-height: 30rem; overflow: auto; font-size: 0.7rem; font-variant-numeric: tabular-nums }

.month-row {
  display: grid;
  grid-template-columns: 4.2rem repeat(31, minmax(0, 1fr)) 6.2rem;
  align-items: center;
  column-gap: 2px;
  min-width: 73rem;
  padding-bottom: 2px;
  text-align: center;
}

.heading { position: sticky; top: 0; z-index: 1; background: var(--card); color: var(--muted-foreground) }
.name { position: sticky; left: 0; background: var(--card); line-height: 2.1rem; text-align: start }
.total { grid-column: -2; text-align: end }
.name, :not(.heading) > .total { font-size: 0.8rem; font-weight: 600; white-space: nowrap }

.box { border-radius: 3px; line-height: 2.1rem; letter-spacing: -0.02em; cursor: default }
.box[data-strength="dry"] { background: color-mix(in srgb, var(--tone) 22%, var(--card)) }
.box[data-strength="dry"][data-tone="observer"] { background: var(--muted); color: var(--muted-foreground) }
.box[data-strength="light"] { background: color-mix(in srgb, var(--tone) 22%, var(--card)) }
.box[data-strength="moderate"] { background: color-mix(in srgb, var(--tone) 45%, var(--card)) }
.box[data-strength="heavy"] { background: var(--tone); color: var(--card); font-weight: 600 }
.box[data-tone="missing"][data-strength] { background: var(--hatch); font-weight: 700 }

/* The sign goes above a floor, since a box has no room beside it. */
.box[data-tone="at_least"][data-strength] {
  display: grid;
  place-content: center;
  height: 2.1rem;
  outline: 1px dashed var(--tone);
  outline-offset: -1px;
  background: linear-gradient(color-mix(in srgb, var(--card) 80%, transparent) 0 0), var(--stripes);
  color: inherit;
  line-height: 1.1;
  word-spacing: 2rem;
}

.box.open { box-shadow: inset 0 -3px var(--foreground) }
