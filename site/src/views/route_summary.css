.overview { display: flex; flex-wrap: wrap; align-items: center; gap: 0.75rem 1rem }
.findings { display: grid; flex: 3 1 24rem; gap: 0.75rem; min-width: 0 }

h3 { margin: 0; font-size: 1rem }

.route-advice {
  --tone: var(--good);
  display: flex;
  flex-wrap: wrap;
  align-items: center;
  gap: 0.5rem 0.875rem;
  padding: 0.625rem 0.875rem;
  border-radius: 10px;
  background: color-mix(in srgb, var(--tone) 12%, var(--panel));
}

.route-advice.ideal { --tone: light-dark(#7a4d05, #f0bf63) }
.route-advice.stuck { --tone: var(--bad) }
.route-advice h3 { color: var(--tone) }
.route-advice p { font-size: 0.875rem; line-height: 1.35 }
[role="status"] { flex: 1 1 14rem }

.totals h3 { font-size: 0.875rem }

dl {
  display: grid;
  grid-template-columns: repeat(auto-fit, minmax(5.75rem, 1fr));
  gap: 0.5rem;
  margin: 0.25rem 0 0;
}

dt { color: var(--muted-foreground); font-size: 0.8125rem; font-weight: 400; white-space: nowrap }
dd { margin: 0; font-size: 1.25rem; font-weight: 700; font-variant-numeric: tabular-nums; line-height: 1.2 }
.short dd { color: var(--bad) }

@media print {
  button { display: none }
}
