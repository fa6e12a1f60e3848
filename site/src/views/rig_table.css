.rig-name { font-weight: 600; white-space: nowrap }
.panel :global(tr:has([aria-current="true"])) { --row-background: var(--accent) }
.panel :global(td) { white-space: nowrap }
.panel :global(td:last-child), .status { white-space: normal }

/* This runs on under the column before it, so that the table still fits a sheet of paper. */
.shortened { display: block; margin-inline-start: -4.5rem }
.panel :global(tr:has(.shortened) td) { vertical-align: baseline }

.effort { display: inline-flex; align-items: center; gap: 0.5rem }
.amount { min-width: 3.75rem }

.track { position: relative; width: 7rem; height: 0.5rem; border-radius: 4px; background: var(--muted) }
.track::after { content: ""; position: absolute; inset: -3px auto -3px 50%; width: 2px; background: var(--foreground) }
.fill { display: block; height: 100%; border-radius: 4px; background: var(--good) }
.fill.over { background: var(--bad) }

.panel :global(tr) { --row-background: var(--panel) }
.panel :global(th) { background: var(--panel) }
.panel :global(td) { height: auto; padding-block: 0.3125rem }
.panel :global(:is(th, td):first-child) { text-align: start }
.panel :global(th:first-child button) { flex-direction: row; justify-content: start }

@media (max-width: 60rem), (min-width: 76.01rem) and (max-width: 79rem) {
  .track { width: 3rem }
}

/* Without room for every column, a row has the rig and its verdict, and its figures below those. */
@media screen and (max-width: 55rem) {
  .panel :global(:is(table, thead, tbody)) { display: block }

  .panel :global(tr) {
    display: grid;
    grid-template-columns: repeat(2, minmax(0, 4fr)) minmax(0, 7fr) repeat(3, minmax(0, 4fr));
    align-items: baseline;
    gap: 0.125rem 0;
    padding: 0.375rem 0.25rem;
    border-bottom: 1px solid var(--border);
    background: var(--row-background);
  }

  .panel :global(tr :is(th, td):nth-child(n)) {
    position: static;
    overflow: visible;
    height: auto;
    padding: 0;
    border: 0;
    background: none;
    box-shadow: none;
  }

  .panel :global(:is(th, td):first-child) { grid-area: 1 / 1 / auto / 3 }
  .panel :global(:is(th, td):last-child) { grid-area: 1 / 3 / auto / -1 }
  .panel :global(th button > *) { flex: none }
}

@media screen and (max-width: 33rem) {
  /* A rig's name gives its promise, so that column makes way for the effort. */
  .panel :global(:is(th, td):nth-child(2)) { display: none }
  .panel :global(tr) { grid-template-columns: minmax(0, 3fr) minmax(0, 4fr) repeat(3, minmax(0, 3.5fr)) }
  .effort { flex-direction: column-reverse; align-items: end; gap: 0.25rem }
}

@media print {
  .track { width: 2rem }
}
