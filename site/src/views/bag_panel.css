.panel { gap: 0.5rem; outline: none }
.pulley { display: grid; flex: 1; grid-template-columns: minmax(0, 1fr) auto; align-items: start }
.buttons { display: grid; grid-template-columns: 1fr 1fr; gap: 0.5rem }
.panel :global(.sortable-row) { gap: 0; padding: 0.25rem 0.125rem; background: var(--panel) }

@media print {
  .buttons, button { display: none }
}
