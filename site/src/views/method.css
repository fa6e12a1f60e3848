dl {
  display: grid;
  grid-template-columns: repeat(auto-fit, minmax(min(14rem, 100%), 1fr));
  gap: 0.75rem 1.5rem;
  margin: 0;
}

dt { color: var(--foreground); font-weight: 600 }
dd { margin: 0; color: var(--muted-foreground); font-size: 0.875rem; line-height: 1.45 }
