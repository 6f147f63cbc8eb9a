.bench { display: grid; grid-template-columns: 19rem minmax(0, 1fr); align-items: start; gap: 1rem }

@media (max-width: 60rem) {
  .bench { grid-template-columns: minmax(0, 1fr) }
}
