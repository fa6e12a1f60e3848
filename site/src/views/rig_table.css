.rig-name { font-weight: 600; white-space: nowrap }
.panel :global(tr:has([aria-current="true"])) { --row-background: var(--accent) }
.panel :global(td) { white-space: nowrap }

/* This runs on under the column before it, so that the table still fits a sheet of paper. */
.shortened { display: block; margin-inline-start: -4.5rem }
.panel :global(tr:has(.shortened) td) { vertical-align: baseline }

.effort { display: inline-flex; align-items: center; gap: 0.5rem }
.amount { min-width: 3.75rem }

.track { position: relative; width: 7rem; height: 0.5rem; border-radius: 4px; background: var(--muted) }
.track::after { content: ""; position: absolute; inset: -3px auto -3px 50%; width: 2px; background: var(--foreground) }
.fill { display: block; height: 100%; border-radius: 4px; background: var(--good) }
.fill.over { background: var(--bad) }

@media (max-width: 30rem) {
  .track { width: 3rem }

  /* A rig's name gives its promise, so that column makes way for the effort. */
  .panel :global(:is(th, td):nth-child(2)) { display: none }
}

.panel :global(tr) { --row-background: var(--panel) }
.panel :global(th) { background: var(--panel) }
.panel :global(td) { height: auto; padding-block: 0.3125rem }
.panel :global(:is(th, td):first-child) { text-align: start }
.panel :global(th:first-child button) { flex-direction: row; justify-content: start }

@media print {
  .track { width: 2rem }
  .panel :global(td:last-child), .status { white-space: normal }
}
