.season { gap: 0.25rem; padding-bottom: 0.5rem }

.frame {
  --half: 5.25rem;
  display: flex;
  gap: 0.5rem;
  padding-block: 1.9rem 1.4rem;
  font-size: 0.75rem;
  color: var(--muted-foreground);
}

.slider { display: flex; align-items: center; gap: 0.75rem; color: var(--muted-foreground); font-size: 0.75rem }
.slider input { flex: 1; min-width: 0 }
.was::before { background: none; outline: 1px dashed var(--hand); outline-offset: -1px }

.axis {
  display: flex;
  flex-direction: column;
  justify-content: space-between;
  margin-block: -0.5em;
  line-height: 1;
  text-align: end;
  white-space: nowrap;
}

.plot {
  position: relative;
  display: flex;
  flex: 1;
  min-width: 0;
  border-block-end: 1px solid var(--border);
  background: linear-gradient(var(--border) 1px, transparent 1px) 0 0 / 100% 25%;
}

.half-name { position: absolute; z-index: 1; left: 0.4rem; font-weight: 600; pointer-events: none }
.half-name.upper { top: 0.2rem; color: var(--hand) }
.half-name.lower { bottom: 0.2rem; color: var(--automatic) }

.day { position: relative; flex: 1; min-width: 0; cursor: pointer }
.day:hover { background: color-mix(in srgb, var(--foreground) 9%, transparent) }
.day.new-month { box-shadow: -1px 0 var(--border) }
.month { position: absolute; top: calc(100% + 0.25rem); left: 0 }

.half { position: relative; height: var(--half) }
.half.upper { border-bottom: 1px solid var(--muted-foreground) }
.half.gap { background: var(--hatch) }
.half.short { background: color-mix(in srgb, var(--automatic) 12%, transparent) }

.bar, .outline { position: absolute; inset-inline: 9%; min-height: 1px }
.bar { background: var(--tone) }
.bar[data-tone="at_least"] { background: var(--stripes) }
.outline { border: 1px dashed var(--hand); border-bottom: 0; opacity: 0.8 }
.upper > div { bottom: 0; border-radius: 2px 2px 0 0 }
.lower > div { top: 0; border-radius: 0 0 2px 2px }

.band {
  position: absolute;
  inset-block: 0;
  background: color-mix(in srgb, var(--tone) 11%, transparent);
  pointer-events: none;
}

.band.settled { background: none }
.band.current { outline: 2px solid var(--tone); border-radius: 3px }
.band .pin { position: absolute; z-index: 1; top: -1.75rem; translate: -50%; pointer-events: auto }
.band.current .pin { z-index: 2 }
.band[data-tone="clog"] { top: 50% }
.band[data-tone="clog"] .pin { top: auto; bottom: 0.4rem }

/* A narrow plot has no empty corner, so the names go above its pins and below its months. */
@media (max-width: 60rem) {
  .frame { padding-block: 3.1rem 2.6rem }
  .half-name { left: 0 }
  .half-name.upper { top: -3rem }
  .half-name.lower { bottom: -2.6rem }
}

@media (max-width: 40rem) {
  .band .pin { top: -1.4rem; min-width: 1.1rem; height: 1.1rem; padding: 0; font-size: 0.65rem }
  .band.current { outline-width: 1px }
}

@media (prefers-reduced-motion: no-preference) {
  .bar { transition: height 0.4s, background-color 0.4s }
}
