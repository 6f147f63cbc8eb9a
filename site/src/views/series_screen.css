.stats { margin: 0 }

@media (max-width: 40rem) {
  .stats dd:first-of-type { font-size: 1.35rem }
}
