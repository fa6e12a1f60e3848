.friction { display: grid; grid-template-columns: minmax(0, 1fr); gap: 0.375rem }

.bar { display: flex; overflow: hidden; border-radius: 7px; font-size: 0.8125rem; font-weight: 600 }

.bar span {
  overflow: hidden;
  height: 1.625rem;
  line-height: 1.625rem;
  text-align: center;
  white-space: nowrap;
  transition: width 0.2s;
}

.kept { background: var(--good); color: var(--panel); text-overflow: ellipsis }

.lost {
  background: color-mix(in srgb, var(--bad) 22%, var(--panel));
  box-shadow: inset 2px 0 var(--panel);
  color: var(--foreground);
}
