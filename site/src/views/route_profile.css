svg {
  display: block;
  flex: 1 1 14rem;
  min-width: 0;
  max-width: 22rem;
  margin-inline: auto;
  border-radius: 10px;
  background: var(--sheet);
}

.hillside { fill: color-mix(in srgb, var(--steel) 22%, var(--sheet)) }
.leg { fill: none; stroke: var(--steel); stroke-width: 2.5; stroke-linecap: round }
.highlight { stroke: var(--base-rope); stroke-width: 7.5; stroke-linecap: round }
circle { fill: var(--panel); stroke: var(--steel); stroke-width: 1.5 }

text { fill: var(--foreground); font-size: 13px; font-weight: 600; text-anchor: middle }
text.selected { fill: var(--base-rope); font-weight: 800 }
