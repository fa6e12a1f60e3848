.playback { display: flex; align-items: center; gap: 0.75rem }
button { flex: none; width: 6rem }
input { flex: 1; min-width: 0 }

p { display: grid; flex: none; min-width: 11.5rem; font-size: 0.8125rem; line-height: 1.3 }
p span { color: var(--muted-foreground); font-variant-numeric: tabular-nums }
.resetting b { color: var(--bad) }

@media (max-width: 30rem) {
  .playback { flex-wrap: wrap }
  input { flex-basis: 100%; order: 1 }
}

@media print {
  .playback { display: none }
}
