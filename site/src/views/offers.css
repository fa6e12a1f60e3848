/* A strip under the banner, in its colors. */
.offer {
  display: flex;
  align-items: center;
  justify-content: space-between;
  gap: 0.5rem 0.875rem;
  margin-top: -0.625rem;
  padding: 0.5rem 1rem;
  border-radius: 14px;
  background: #16345c;
  color: #fff;
}

.offer p { margin: 0; font-size: 0.875rem; line-height: 1.35; opacity: 0.92 }
.offer button { flex: none; border-color: #fff; background: #fff; color: #16345c; font-weight: 600 }

.reasons { display: grid; gap: 0.5rem }
.offer .reasons { gap: 0.375rem }

/* This has its own background, since it shows both on a panel and on the banner's blue. */
.spoils {
  padding: 0.375rem 0.625rem;
  border-radius: 8px;
  background: color-mix(in srgb, var(--bad) 12%, var(--panel));
  color: var(--bad);
  font-size: 0.8125rem;
  font-weight: 600;
  line-height: 1.35;
}

@media (max-width: 30rem) {
  .offer { flex-wrap: wrap }
  .offer button { width: 100% }
}

@media print {
  button { display: none }
}
