svg {
  display: block;
  width: 100%;
  max-height: 44rem;
  border-radius: 10px;
  background: radial-gradient(var(--border) 1px, transparent 1.5px) 0 0 / 20px 20px, var(--sheet);
}

text { fill: var(--foreground); font-size: 14px; font-weight: 600; text-anchor: middle }

/* On end, the whole sheet turns, and whatever has to be read turns back. */
.upright .sheet { transform: rotate(-90deg) }
.upright .level { transform: rotate(90deg) }

.rope-line { --rope: var(--steel) }
.rope-base { --rope: var(--base-rope) }
.rope-top { --rope: var(--top-rope) }

.rope { fill: none; stroke: var(--rope); stroke-linecap: round }
.rope.slack { stroke-dasharray: 2 7 }

.rock { fill: #626e80 }
.caption { fill: #fff; font-size: 11px; letter-spacing: 0.14em }
.knot { fill: var(--panel); stroke: var(--steel); stroke-width: 3 }
.sling { fill: none; stroke: var(--steel); stroke-width: 3 }
.grab { stroke: var(--foreground); stroke-width: 4; stroke-linecap: round }

.wheel circle { fill: var(--ink); stroke: var(--panel); stroke-width: 1.5 }
.wheel text { fill: var(--panel); font-size: 11.5px; font-weight: 500 }
.wheel .letter { font-size: 15px; font-weight: 700 }
.wheel.missing circle { fill: var(--panel); stroke: var(--bad); stroke-width: 2; stroke-dasharray: 4 3 }
.wheel.missing text { fill: var(--bad) }

.tension { transition: opacity 0.15s }
.tension rect { fill: var(--panel); stroke: var(--rope); stroke-width: 1.5 }
.tension.held rect { fill: var(--rope) }
.tension.held text { fill: var(--panel); font-weight: 700 }
.tension.slack rect { stroke: var(--border) }
.tension.slack text { fill: var(--muted-foreground); font-weight: 400 }

/* During a reset the anchor holds the stretcher, and the labels don't apply. */
.resetting .tension { opacity: 0 }
.resetting .rope { opacity: 0.45 }
