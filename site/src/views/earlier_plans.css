.panel { gap: 0.5rem; outline: none }
ul { margin: 0; padding: 0; list-style: none }
li { display: flex; align-items: center; margin: 0 }

.bring-back {
  flex: 1;
  flex-direction: column;
  align-items: start;
  gap: 0;
  height: auto;
  padding: 0.375rem 0.5rem;
}

@media print {
  .panel { display: none }
}
