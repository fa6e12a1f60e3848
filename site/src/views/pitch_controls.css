.pitch-controls { display: grid; grid-template-columns: minmax(0, 1fr); gap: 0.5rem }
.pitch-controls :global([role="tablist"]) { gap: 0; margin: 0 }
.pitch-controls :global([role="tab"]) { flex: 1; min-width: 0; padding-inline: 0 }
.pitch-controls > span { font-size: 0.875rem; font-weight: 500 }

.buttons { display: flex; gap: 0.25rem }
.buttons button { flex: auto; min-width: 0; padding-inline: 0.25rem }

@media print {
  .pitch-controls, button { display: none }
}
