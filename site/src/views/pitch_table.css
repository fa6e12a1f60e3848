.pitch-table { display: grid; grid-template-columns: minmax(0, 1fr); gap: 0.5rem }
.row-link { font-weight: 600; white-space: nowrap }
.status { white-space: normal }
.status + .hint { display: inline-block }

.pitch-table :global(tr) { --row-background: var(--panel) }
.pitch-table :global(tr:has([aria-current="true"])) { --row-background: var(--accent) }
.pitch-table :global(th) { background: var(--panel); vertical-align: bottom }
.pitch-table :global(td) { min-width: 0; height: auto; padding-block: 0.375rem }
.pitch-table :global(.column-index) { text-align: start }

/* The chosen rig is named over its figures, or in each row where there are no headings. */
th small { display: block; color: var(--foreground); font-weight: 600 }
th.numeric { text-align: end }
.pitch-table :global(.column-chosen) { display: none }

/* Without room for its columns, a row takes four lines. The table's own cards would take ten. */
@media print, (max-width: 76rem) {
  .pitch-table :global(:is(table, tbody)) { display: block }
  .pitch-table :global(thead) { display: none }

  .pitch-table :global(tr) {
    position: relative;
    display: flex;
    flex-wrap: wrap;
    align-items: baseline;
    gap: 0.125rem 0.75rem;
    padding: 0.5rem;
    border-top: 1px solid var(--border);
    background: var(--row-background);
    break-inside: avoid;
  }

  .pitch-table :global(td) { padding: 0; border: 0; background: none; box-shadow: none }
  .pitch-table :global(td::before) { color: var(--muted-foreground) }
  .pitch-table :global(td.column-recommended) { flex-basis: 100%; max-width: none }
  .pitch-table :global(td.column-recommended::before) { content: "Recommended: " }
  .pitch-table :global(td.column-effort::before) { content: "Effort: " }
  .pitch-table :global(td.column-resets::before) { content: "Resets: " }

  .pitch-table :global(td.column-chosen) {
    display: block;
    flex-basis: 100%;
    max-width: none;
    margin-top: 0.25rem;
    font-weight: 600;
  }
}
