dl {
  display: grid;
  grid-template-columns: repeat(4, minmax(0, 1fr));
  gap: 0.75rem;
  margin: 0;
}

dt { color: var(--muted-foreground); font-size: 0.875rem; font-weight: 500 }
dd { margin: 0 }

.amount {
  font-size: 1.25rem;
  font-weight: 700;
  font-variant-numeric: tabular-nums;
  line-height: 1.2;
}

.headline .amount { font-size: 1.625rem }
.short dd { color: var(--bad) }

@media (max-width: 30rem) {
  dl { grid-template-columns: repeat(2, minmax(0, 1fr)) }
}
