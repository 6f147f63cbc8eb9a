.boundary { display: grid; grid-template-columns: 21rem minmax(0, 1fr); align-items: start; gap: 1rem }
.boundary :is(label, small) + h2 { margin-top: 0.75rem }
.day-counts { margin: 0; font-weight: 600 }
.worked p { margin: 0 }

.hours { display: flex; height: 7rem; margin-bottom: 1.4rem; overflow-x: clip; border-top: 1px solid var(--muted-foreground) }
.hour { position: relative; flex: 1 }
.hour > div { margin-inline: 10%; border-radius: 0 0 2px 2px; background: var(--nothing); opacity: 0.45 }
.hour.counted { background: color-mix(in srgb, var(--automatic) 12%, transparent) }
.hour.counted > div { background: var(--automatic); opacity: 1 }
.hour.unreported { background: var(--hatch) }

.hour span {
  position: absolute;
  top: 100%;
  padding: 0.2rem 0 0 0.25rem;
  border-inline-start: 1px solid var(--muted-foreground);
  color: var(--muted-foreground);
  font-size: 0.75rem;
  white-space: nowrap;
}

/* Near the end there's no room for a label after its tick, so it goes before it. */
.hour:nth-last-child(-n + 12) span {
  right: calc(100% - 1px);
  padding-inline: 0 0.25rem;
  border-inline-start: 0;
  border-inline-end: 1px solid var(--muted-foreground);
  text-align: end;
}

@media (max-width: 60rem) {
  .boundary { grid-template-columns: minmax(0, 1fr) }
}

/* The time goes under the date, so that two labels fit between ticks. */
@media (max-width: 40rem) {
  .hours { margin-bottom: 2.2rem }
  .hour span { width: 3.9em; line-height: 1.25; white-space: normal }
}
