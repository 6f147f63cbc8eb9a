.bench { display: grid; grid-template-columns: 19rem minmax(0, 1fr); align-items: start; gap: 1rem }

.all-settled { align-self: stretch; align-content: center; justify-items: center; gap: 0.6rem; min-height: 18rem; text-align: center }
.all-settled > :global(svg) { width: 3.5rem; height: 3.5rem; color: var(--automatic); stroke-width: 1.25 }
.all-settled p { margin: 0 0 0.5rem }
h2:focus { outline: none }

@media (max-width: 60rem) {
  .bench { grid-template-columns: minmax(0, 1fr) }
}
