.toolbar { display: flex; align-items: center; gap: 0.125rem }
label { margin-inline-end: 0.75rem; font-weight: 600; white-space: nowrap }

@media (max-width: 40rem) {
  .toolbar { width: 100% }
  label { margin-inline-end: auto }
}

@media print {
  .toolbar { display: none }
}
