.picker { display: flex; flex-wrap: wrap; gap: 0.625rem 1rem }

[role="group"] { display: grid; flex: 1 1 16rem; gap: 0.25rem }
[role="group"] > span { font-size: 0.875rem; font-weight: 500 }

/* Each row of buttons has the color of its rope in the drawing. */
[role="group"]:first-child { --rope: var(--base-rope) }
[role="group"]:last-child { --rope: var(--top-rope) }

.segmented { display: flex; width: 100% }
button { flex: 1; padding-inline: 0; font-weight: 600 }
button[aria-pressed="true"] { background: var(--rope); color: var(--panel) }

@media print {
  .picker { display: none }
}
