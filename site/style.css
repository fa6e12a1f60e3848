@import "stet/look";

@palette { color: #1d4f91; gray: cool }

/* The frame and the shared colors. Each view's own styles are beside it, in src/views. */
:root {
  --radius: 10px;
  --page: light-dark(#eef2f6, #0c121b);
  --panel: light-dark(#fff, #151d29);
  --sheet: light-dark(#f6f8fb, #101722);
  --ink: light-dark(#16345c, #d5e2f3);
  --steel: light-dark(#46556a, #a9b8cc);
  --good: light-dark(#17713f, #62d296);
  --bad: light-dark(#b3261e, #ff9187);
  --base-rope: light-dark(#d9500f, #ff8a4c);
  --top-rope: light-dark(#0b7c8c, #45c6d8);
}

html, body { background: var(--page) }

.page {
  max-width: 96rem;
  margin-inline: auto;
  padding: 1rem 1.25rem 2rem;
}

.masthead {
  display: flex;
  flex-wrap: wrap;
  align-items: center;
  gap: 0.5rem 0.875rem;
  margin-bottom: 1rem;
}

.masthead hgroup { flex: 1 1 14rem }
.masthead h1 { margin: 0; font-size: 1.4rem; line-height: 1.2 }
.masthead p { margin: 0; color: var(--muted-foreground) }

.workbench {
  display: grid;
  grid-template: "haul rig team" auto "haul rigs rigs" 1fr / 18rem minmax(0, 1fr) 19rem;
  align-items: start;
  gap: 1rem;
}

/* The summary goes beside the pitch's controls, so that they stay put as it comes and grows. */
.workbench.has-route {
  grid-template-areas: "haul route route" "haul rig team" "haul rigs rigs";
  grid-template-rows: auto auto 1fr;
}

.column { display: grid; grid-template-columns: minmax(0, 1fr); gap: 1rem }
.route-column { grid-area: route }
.haul-column { grid-area: haul }
.rig-column { grid-area: rig }
.team-column { grid-area: team }
.rigs-column { grid-area: rigs }

.panel {
  display: grid;
  grid-template-columns: minmax(0, 1fr);
  gap: 0.75rem;
  padding: 1rem;
  border: 1px solid var(--border);
  border-radius: 14px;
  background: var(--panel);
}

.panel h2 { margin: 0; font-size: 1.05rem }
.panel p { margin: 0 }
.hint { color: var(--muted-foreground); font-size: 0.8125rem; line-height: 1.4 }

/* The haul stays in reach while the table is read. If it's taller than the window, its foot does. */
@media screen and (min-width: 76.01rem) and (min-height: 45rem) {
  .haul-column { position: sticky; top: min(1rem, 100dvh - 57rem) }
  .has-route .haul-column { top: min(1rem, 100dvh - 62rem) }
}

@media (max-width: 76rem) {
  .workbench {
    grid-template: "haul rig" auto "team rig" 1fr "rigs rigs" auto / 19rem minmax(0, 1fr);
  }

  .workbench.has-route {
    grid-template-areas: "haul route" "haul rig" "team rig" "rigs rigs";
    grid-template-rows: auto auto 1fr auto;
  }
}

/* In two columns, the rig stays beside the pulley bag. */
@media screen and (min-width: 56.01rem) and (max-width: 76rem) {
  .rig-column { position: sticky; top: 1rem }
}

@media (max-width: 56rem) {
  .page { padding: 0.75rem 0.625rem 2rem }
  .workbench { grid-template: "rig" "haul" "team" "rigs" / minmax(0, 1fr) }
  .workbench.has-route { grid-template: "route" "rig" "haul" "team" "rigs" / minmax(0, 1fr) }
}

/* On paper, the route and the rig come first, with what was entered below it. */
@media print {
  html, body { background: none; print-color-adjust: exact }
  .page { padding: 0 }
  .workbench { display: grid; grid-template: "rig rig" "haul team" "rigs rigs" / 1fr 1fr }
  .workbench.has-route { grid-template: "route route" "rig rig" "haul team" "rigs rigs" / 1fr 1fr }
  .panel { break-inside: avoid }
}
