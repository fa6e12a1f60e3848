/* This has its own background, since it shows both on a panel and on the banner's blue. */
.spoils {
  padding: 0.375rem 0.625rem;
  border-radius: 8px;
  background: color-mix(in srgb, var(--bad) 12%, var(--panel));
  color: var(--bad);
  font-size: 0.8125rem;
  font-weight: 600;
  line-height: 1.35;
}

@media print {
  button { display: none }
}
