svg {
  /* It's daylight on the mountain, whatever the page's colors are. */
  --ink: #16345c;
  display: block;
  width: 100%;
  max-width: 30rem;
  margin-inline: auto;
  border-radius: 10px;
}

.zenith { stop-color: #5f9fe0 }
.horizon { stop-color: #e3f0fb }
.snow { fill: #fbfdff }
.shade { fill: #cfdef0 }
.ridge { fill: #a9c1dc }
.string { fill: none; stroke: #3d4d63; stroke-width: 0.75 }

.ground { stroke-width: 4; stroke-linejoin: round; transition: fill 0.2s, stroke 0.2s }
.ground-carried { fill: #b3a48f; stroke: #8c7d68 }
.ground-ice { fill: #cdeaf5; stroke: #6fb3d1 }
.ground-snow { fill: #f3f7fb; stroke: #8fa9c6 }
.ground-grass { fill: #a99572; stroke: #5d8f3e }
.ground-scree { fill: #a3a6ad; stroke: #62666f }

.edge { stroke: var(--ink); stroke-width: 1.5; stroke-linejoin: round }
.edge-roller { fill: #e8edf3 }
.edge-padded { fill: #f7b91e }
.edge-rock { fill: #555a63 }

.rope { fill: none; stroke: #d9500f; stroke-width: 2; stroke-linecap: round }
.stake { stroke: #46556a; stroke-width: 5; stroke-linecap: round }
.pulley { fill: #fff; stroke: var(--ink); stroke-width: 2 }
text { fill: #10233f; font-size: 24px; font-weight: 700; text-anchor: end }
