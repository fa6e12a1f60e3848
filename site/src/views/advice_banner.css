.advice {
  display: flex;
  align-items: center;
  gap: 0.5rem 0.875rem;
  min-height: 5.25rem;
  padding: 0.625rem 1rem;
  border-radius: 14px;
  background: linear-gradient(105deg, #16345c, #24589b);
  color: #fff;
}

.advice.ideal { background: linear-gradient(105deg, #6b4304, #8f5c08) }
.advice.stuck { background: linear-gradient(105deg, #7c1a1d, #a8272d) }

.advice > :global(svg) { flex: none; width: 2rem; height: 2rem }
[role="status"] { flex: 1 1 14rem }
small { color: inherit; font-weight: 600; opacity: 0.92 }
h2 { margin: 0; color: inherit; font-size: 1.15rem }
p { margin: 0; font-size: 0.875rem; line-height: 1.35; opacity: 0.92 }

button {
  flex: none;
  border-color: #fff;
  background: #fff;
  color: #16345c;
  font-weight: 600;
}

button:disabled { background: none; color: #fff; opacity: 0.85 }

@media (max-width: 30rem) {
  .advice { flex-wrap: wrap }
  button { width: 100% }
}

@media print {
  button { display: none }
}
