@import "stet/look";

@palette { color: #f2b632; gray: cool }

:root {
  --font-heading: "Iowan Old Style", "Palatino Linotype", Palatino, Georgia, serif;
  --font-size: 15px;
  --night: #14101c;
  --stone: #342c46;
  --chalk: #fff8e7;
  --dusk: #b9b0d0;
  --gold: #ffcf3f;
}

/* The page */

main {
  display: grid;
  grid-template: "stage header" auto "stage panel" minmax(0, 1fr) / minmax(0, 1fr) min(26.5rem, 50%);
  height: 100dvh;
  background: var(--night);
  color: var(--chalk);
}

main > header {
  grid-area: header;
  display: flex;
  flex-wrap: wrap;
  align-items: center;
  gap: 0.1rem;
  margin: 0;
  padding: 1.1rem 1rem 1rem 1.5rem;
  border-bottom: 1px solid var(--stone);
}

h1 { flex: 1 1 6rem; margin: 0; font-size: 1.8rem; line-height: 1; letter-spacing: 0; color: var(--gold); }
h1 small { display: block; margin-top: 0.2rem; font: italic 400 1.05rem var(--font-heading); color: var(--dusk); }

/* The window */

.stage { grid-area: stage; position: relative; user-select: none; }
.stage canvas { position: absolute; inset: 0; width: 100%; height: 100%; }
.stage canvas.driving { cursor: crosshair; touch-action: none; }
.stage canvas.pinning { cursor: crosshair; touch-action: pinch-zoom; }
#pin-keys { position: absolute; inset: 0; outline-offset: -3px; pointer-events: none; }
.key-hint { position: absolute; inset: auto 3px 3px; text-align: center; font-size: 0.85rem; background: rgb(20 16 28 / 0.85); }

.notice {
  position: absolute;
  inset: 0;
  display: grid;
  place-items: center;
  font: italic 3rem var(--font-heading);
  text-shadow: 0 2px 12px var(--night);
  background: rgb(20 16 28 / 0.4);
  pointer-events: none;
}

/* The panel */

.panel, .brief, .actions { display: flex; flex-direction: column; gap: 0.9rem; }
.panel { grid-area: panel; gap: 1.3rem; padding: 1.4rem 1.5rem; overflow-y: auto; }
.panel > * { flex-shrink: 0; }
h2, h3 { font-family: var(--font-heading); letter-spacing: 0; }
.panel h2 { font-size: 2.1rem; line-height: 1.15; }

.round-name { font-size: 0.78rem; letter-spacing: 0.1em; text-transform: uppercase; color: var(--dusk); }
.story { font: italic 1.1rem/1.35 var(--font-heading); color: var(--dusk); }
.advice { color: var(--dusk); }

.voters { display: flex; flex-wrap: wrap; gap: 3px; font-size: 0.85rem; font-weight: 600; white-space: nowrap; }
.voters span { flex-basis: 0; padding: 0.3rem 0; text-align: center; }
.voters .ruby { background: #ba1242; border-radius: 1rem 0 0 1rem; }
.voters .amber { background: #ffab2e; color: var(--night); border-radius: 0 1rem 1rem 0; }

.checklist { margin: 0; padding: 0; list-style: none; }
.checklist li { display: flex; flex-wrap: wrap; align-items: center; gap: 0 0.55rem; margin: 0; padding: 0.5rem 0; border-bottom: 1px solid var(--stone); }
.checklist svg { flex: none; color: var(--dusk); }
.checklist span { flex: 1; }
.checklist small { margin-left: auto; white-space: nowrap; color: var(--dusk); }
.checklist .met :is(svg, small) { color: #5fe3b0; }
.awards .met :is(svg, small) { color: var(--gold); fill: var(--gold); }

.buttons { display: flex; flex-wrap: wrap; gap: 0.5rem; }
.buttons button { flex: auto; height: auto; min-height: 2.6rem; white-space: normal; }
.panel button.primary { min-height: 2.9rem; font-size: 1.05rem; font-weight: 600; }

/* These stay in view, since giving one the focus would otherwise scroll the story or the result away. */
.pouring, .next-steps { flex-wrap: nowrap; position: sticky; bottom: 0; background: var(--night); }
:is(.pouring, .next-steps) button { padding-inline: 0.6rem; }

.planning { gap: 0.9rem; }
.planning .brief { margin-bottom: 0.4rem; }
.planning .actions { display: contents; }

.plan-summary { display: flex; flex-wrap: wrap; align-items: center; gap: 0 0.5rem; }
.plan-summary .buttons { gap: 0.3rem; }
.plan-summary .buttons button { min-height: 2rem; padding-inline: 0.6rem; }
.aims { flex-basis: 100%; }
.forecast { flex: 1 1 8rem; color: var(--dusk); line-height: 1.2; }
.forecast p { margin: 0; }
.forecast .headline { font-weight: 600; color: var(--chalk); }
.forecast .won { color: #5fe3b0; }
.forecast .refusal { color: var(--gold); }

.rehearsal { display: grid; grid-template-columns: auto 1fr auto; align-items: center; gap: 0.2rem 0.5rem; }
.rehearsal p { grid-column: 1 / -1; color: var(--dusk); }
.rehearsal strong { color: var(--chalk); }
.rehearsal input { width: 100%; }
:is(.rehearsal, .plan-summary) :is(button, input) { scroll-margin-bottom: 4rem; }

.countdown { color: var(--dusk); }
.countdown strong { font: 700 3.2rem/1 var(--font-heading); font-variant-numeric: lining-nums tabular-nums; color: var(--chalk); }
.countdown.urgent strong { color: var(--gold); }

.panel .segmented { display: flex; width: 100%; }
.panel .segmented button { flex: 1; }
.returns, .returns :is(div, table, thead, tbody, th, tr:not(:hover), tr:not(:hover) td) { background: none; }
.returns :is(td, th) { height: auto; padding-block: 0.3rem; }

/* The dialogs */

dialog { width: 36rem; background: #201a2e; color: var(--chalk); }
dialog h2 { font-size: 1.6rem; }

.help p { color: inherit; }
.help h2 { outline: none; }
.help h3 { color: var(--gold); font-size: 1.15rem; }

.tour { display: grid; grid-template-columns: 1fr 1fr; gap: 0.35rem 0.5rem; }
.tour h3 { grid-column: 1 / -1; margin: 0.8rem 0 0; font-size: 1.15rem; }
.tour h3 small { margin-left: 0.4rem; font: 0.8rem var(--font-sans); color: var(--dusk); }
.tour button { justify-content: space-between; height: auto; white-space: normal; text-align: left; }
.tour button[aria-current=true] { box-shadow: inset 0 0 0 1px var(--gold); }
.stars { color: var(--gold); white-space: nowrap; }

:is(.buttons, .tour, footer) button:not(.primary, :hover, [aria-pressed=true]), .segmented { background: var(--stone); }

@media (max-width: 32rem) {
  .tour button { flex-direction: column; gap: 0; padding-inline: 0; font-size: 0.85rem; }
}

/* Small screens, which are those that are upright or short. The panel is always just one of
   .planning, .running and .rung, and each has its own part below. */

/* An upright screen has the window above the panel, which scrolls by itself. */
@media (max-aspect-ratio: 1/1) {
  main { grid-template: "header" auto "stage" min(100vw, 58dvh) "panel" minmax(0, 1fr) / minmax(0, 1fr); }
}

@media (max-aspect-ratio: 1/1), (max-height: 640px) {
  main > header { padding: 0.3rem 0.5rem 0.3rem 1rem; }
  h1 { font-size: 1.25rem; }
  h1 small { display: inline; font-size: 0.95rem; }
  .panel { font-size: 0.88rem; }
  .panel h2 { font-size: 1.4rem; }
  .pouring, .next-steps { bottom: -0.3rem; box-shadow: 0 0 0 0.3rem var(--night); }

  /* While planning, everything is squeezed to make room for the story. */
  .planning { gap: 0.3rem; padding: 0.6rem 1rem; }
  .planning .brief { gap: 0.3rem; margin: 0; }
  .planning .story { font-size: 0.95rem; line-height: 1.25; }
  .planning .checklist li, .planning .voters span { padding: 0.1rem 0; }
  .planning .voters, .rehearsal > * { margin-block: 0; }
  .planning button.primary { min-height: 2.5rem; }
  .rehearsal { row-gap: 0; }
  .rehearsal p { grid-column: 2 / -1; }
  .rehearsal button { grid-area: 1 / 1 / 3; }

  /* Once there's a pin, the forecast needs that room, so the story and the voters go last. */
  .pinned .brief { display: contents; }
  .pinned :is(.story, .voters) { order: 1; }

  /* While driving, nobody can scroll. So there's no story, and the two steps below keep the
     checklist, the countdown and the advice in view. They go by the panel's own height. */
  .running { container-type: size; gap: 0.3rem; padding: 0.4rem 0.75rem; }
  .running .story { display: none; }
  .countdown strong { font-size: 1.6rem; }

  /* With a row each for the countdown and its buttons, a panel that's 320 pixels wide needs just
     over 26rem for the longest checklist and advice. */
  @container not (max-height: 27rem) {
    .running :is(.brief, .actions) { gap: 0.5rem; }
    .running .checklist li { padding: 0.2rem 0; }
  }

  /* So in a shorter panel they share a row, without icons, and the words are smaller. */
  @container (max-height: 27rem) {
    .running .brief { display: contents; }
    .running :is(.voters, .checklist) { margin: 0; }
    .running :is(.checklist, .actions) { font-size: clamp(0.78rem, 3.9cqw, 0.88rem); line-height: 1.25; }
    .running .checklist li { column-gap: 0.35rem; padding: 0.15rem 0; }
    .running :is(.checklist small, button) { font-size: inherit; }
    .running .actions { flex-flow: row wrap; align-items: center; gap: 0.4rem 0.3rem; }
    .running .buttons { flex: 3 1 9.5rem; flex-wrap: nowrap; gap: 0.3rem; }
    .running button { flex: 1; padding: 0 0.2rem; line-height: 1.1; }
    .running button svg { display: none; }
    .running .advice { flex-basis: 100%; }
    .countdown { flex: 1 1 5rem; display: flex; align-items: center; gap: 0.25rem; line-height: 1.1; }
  }

  /* Even that needs 17.4rem in the narrowest panel, at 568 by 320. With less, the round's name and
     the voters go last, where they may be out of view. */
  @container (max-height: 17.5rem) {
    .running :is(hgroup, .voters) { order: 1; }
  }

  /* The result keeps its order, and scrolls. */
  .rung { gap: 0.5rem; padding: 0.6rem 1rem; }
  .rung :is(.brief, .actions) { gap: 0.5rem; }
  .rung .checklist li { padding: 0.2rem 0; }
}

/* In a very narrow panel, as at 400% zoom, two buttons that stayed in view would cover too much. */
@media (min-aspect-ratio: 1/1) and (max-width: 32rem) {
  .pinned .pouring, .next-steps { flex-wrap: wrap; position: static; }
}
