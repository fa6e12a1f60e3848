header { display: flex; align-items: center; flex-wrap: wrap; gap: 0.5rem }
.segmented { margin-inline-start: auto }
.verdict { white-space: normal }
header h2 { font-size: 1.25rem }

.in-print { display: none }

@media print {
  .on-screen { display: none }
  .in-print { display: block }
}
