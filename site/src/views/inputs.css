.panel { outline: none }
header { display: flex; align-items: center; justify-content: space-between; gap: 0.5rem }
.panel :global([role="tabpanel"]) { margin: 0; padding: 0 }
.pitch-inputs { display: grid; grid-template-columns: minmax(0, 1fr); gap: 0.75rem }

.edge-tensions { display: grid; grid-template-columns: 1fr 1fr; gap: 0.75rem; margin: 0 }
dt { color: var(--muted-foreground); font-size: 0.8125rem; font-weight: 400 }
dd { margin: 0; font-weight: 700; font-variant-numeric: tabular-nums }
