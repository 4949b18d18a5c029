@import "stet/look";

@palette { color: #27626e }

:root {
  --ink: #2c3547;
  --cream: #fff9e9;
  --mint: #a5dcc3;
  --jade: #3fae92;
  --teal: #27626e;
  --rose: #f3aeb0;
  --butter: #fce5a3;
  --gold: #f7c142;
  --chilli: #a8233f;
  --rim: 2px solid var(--ink);
  --gloss: inset 0 3px 0 rgb(255 255 255 / 0.55), inset 0 -4px 0 rgb(44 53 71 / 0.12);
  --radius: 12px;
  --font-heading: "Iowan Old Style", "Palatino Linotype", Georgia, serif;
}

/*
 * THE LAYOUTS
 *
 * A window has just one of these five. Each says which windows it's for, the names that it goes by,
 * and the least window that it fits with text of 16px. The parts below ask for a layout by name, as
 * in `@container upright (width > 0)`. That condition is always true, but browsers need one.
 *
 * A `narrow` window is under 600px wide. A `cramped` one has little sky above the highest trays.
 */
main {
  container-type: inline-size;

  /* A small upright phone, such as 320 by 480. This is for any window that the others leave. */
  container-name: phone upright narrow cramped;
  --least-width: 320;
  --least-height: 480;

  /* A tall upright phone */
  @media (360px <= width < 600px) and (height >= 640px) {
    container-name: phone upright tall-upright narrow;
    --least-width: 360;
    --least-height: 640;
  }

  /* A small phone on its side */
  @media (480px <= width < 700px) and (height < 480px) {
    container-name: phone sideways small-sideways cramped;
    --least-width: 480;
    --least-height: 320;

    @media (width < 600px) { container-name: phone sideways small-sideways narrow cramped; }
  }

  /* A long phone on its side */
  @media (width >= 700px) and (height < 480px) {
    container-name: phone sideways long-sideways cramped;
    --least-width: 700;
    --least-height: 320;
  }

  /* A tablet or a monitor */
  @media (width >= 600px) and (height >= 480px) {
    container-name: roomy;
    --least-width: 600;
    --least-height: 480;
  }
}

/*
 * What's round the street is measured in --unit, which is a rem wherever there's room. It's 16px in
 * the layout's least window, and it can grow to --room, which is 16px scaled from that window to this.
 */
.top, .served, .dock {
  --room: min(100vw / (var(--least-width) / 16), 100dvh / (var(--least-height) / 16));
  --unit: min(1rem, max(16px, var(--room)));
  --spacing: calc(0.25 * var(--unit));
  --control-height: calc(2 * var(--unit));
  font-size: calc(0.875 * var(--unit));

  /* Stet's look is larger on a touch screen. */
  @media (pointer: coarse) {
    --control-height: calc(2.75 * var(--unit));
    font-size: var(--unit);
  }
}

/* WHAT THE PARTS SHARE */

main {
  display: grid;
  grid-template: minmax(0, 1fr) auto / minmax(0, 1fr);
  height: 100dvh;
  color: var(--ink);
  background: var(--mint);
}

h2 { font-family: var(--font-heading); }
.stage :is(h2, p) { margin: 0; }

/* Buttons are enamel tiles, like everything else in the street. */
button {
  border: var(--rim);
  color: var(--ink);
  background: var(--cream);
  box-shadow: var(--gloss);
  font-weight: 600;
  touch-action: manipulation;
  user-select: none;
}

button:hover:enabled { filter: brightness(1.05); }

.served, dialog {
  border: 3px solid var(--ink);
  border-radius: 22px;
  color: var(--ink);
  background: var(--cream);
  box-shadow: inset 0 0 0 5px var(--cream), inset 0 0 0 8px var(--rose), 0 12px 40px rgb(44 53 71 / 0.35);
}

/* THE STREET */

.stage {
  position: relative;
  overflow: hidden;
}

.stage > canvas {
  display: block;
  width: 100%;
  height: 100%;
  cursor: pointer;
  touch-action: none;
  -webkit-tap-highlight-color: transparent;
}

.stage > canvas.aiming { cursor: move; }

/* THE SIGN, AND THE TOOLS BESIDE IT */

.top {
  position: absolute;
  inset: calc(0.75 * var(--unit)) calc(0.75 * var(--unit)) auto;
  display: flex;
  gap: calc(0.5 * var(--unit));
  align-items: start;
  justify-content: space-between;
  pointer-events: none;
}

.sign {
  padding: calc(0.5 * var(--unit)) calc(1.1 * var(--unit));
  border: var(--rim);
  border-radius: 14px;
  color: var(--cream);
  background: var(--teal);
  box-shadow: inset 0 0 0 2px var(--teal), inset 0 0 0 4px var(--cream);
}

.sign h2 { font-size: calc(1.2 * var(--unit)); }
.sign p { font-size: calc(0.8 * var(--unit)); }

.tools {
  display: flex;
  gap: calc(0.4 * var(--unit));
  pointer-events: auto;
}

.tools button { width: calc(2.5 * var(--unit)); height: calc(2.5 * var(--unit)); }
.tools svg { width: calc(1.2 * var(--unit)); height: calc(1.2 * var(--unit)); }
.tools [aria-pressed="true"] { background: var(--gold); }

@container tall-upright (width > 0) {
  .sign { padding-inline: calc(0.8 * var(--unit)); }
  .sign h2 { font-size: calc(1.05 * var(--unit)); }
  .sign p { font-size: calc(0.7 * var(--unit)); }
}

/* The sign shrinks to keep clear of the highest trays. */
@container cramped (width > 0) {
  .top { inset: calc(0.4 * var(--unit)) calc(0.4 * var(--unit)) auto; gap: calc(0.3 * var(--unit)); }
  .sign { padding: calc(0.35 * var(--unit)) calc(0.6 * var(--unit)); }
  .sign h2 { font-size: calc(0.95 * var(--unit)); line-height: 1.15; }
  .sign p { font-size: calc(0.7 * var(--unit)); line-height: 1.15; }
}

@container narrow (width > 0) {
  .tools { gap: calc(0.2 * var(--unit)); }
  .tools button { width: min(calc(2.3 * var(--unit)), 10.5vw); min-width: 0; }
}

/* THE DOCK */

/* It has three shapes. Its height doesn't depend on its words, so the street never jumps. */
.dock {
  --one-row:
    "status aim extras go" var(--controls-row)
    / minmax(0, 1fr) var(--aim-column) auto var(--go-column);
  --two-rows:
    "status status status" var(--status-row)
    "aim extras go" var(--controls-row) / minmax(0, 1fr) auto var(--go-column);
  --three-rows:
    "status status" var(--status-row)
    "aim aim" auto
    "extras go" var(--controls-row) / auto minmax(0, 1fr);

  display: grid;
  align-items: center;
  border-top: 3px solid var(--ink);
  background: var(--cream);
}

.dock p {
  grid-area: status;
  margin: 0;
  font: var(--status-size) / 1.25 var(--font-heading);
  text-align: center;
}

/* A warning has a line of its own, which the hint under it shrinks to make room for. */
.dock p:has(strong) { font-size: var(--warning-size); line-height: 1.15; }
.dock p strong { display: block; color: var(--chilli); }

.aim {
  grid-area: aim;
  display: grid;
  gap: calc(0.4 * var(--unit));
}

.aim label {
  display: flex;
  gap: calc(0.4 * var(--unit));
  align-items: center;
  font-weight: 600;
}

.aim label > :first-child { flex: 0 0 calc(3 * var(--unit)); }

.aim input {
  flex: 1;
  min-width: 0;
  min-height: calc(1.6 * var(--unit));
}

.notch {
  flex: 0 0 calc(1.2 * var(--unit));
  text-align: end;
  font-variant-numeric: tabular-nums;
}

.extras {
  grid-area: extras;
  display: grid;
  gap: calc(0.3 * var(--unit));
}

.extras button {
  min-height: calc(2.1 * var(--unit));
  padding-block: 0;
  justify-content: start;
  background: var(--mint);
}

.go {
  grid-area: go;
  display: grid;
  grid-template-rows: auto calc(1.2 * var(--unit));
  gap: 0;
  align-content: center;
  height: 100%;
  border-radius: 16px;
  background: var(--rose);
  transition: none;
}

.go strong { font: 700 calc(1.6 * var(--unit)) / 1.1 var(--font-heading); }
.dock .ready { background: var(--gold); }

@container upright (width > 0) {
  .dock {
    --status-row: calc(3.5 * var(--unit));
    --controls-row: calc(5 * var(--unit));
    --status-size: var(--unit);
    --warning-size: calc(0.85 * var(--unit));
    grid-template: var(--three-rows);
    gap: calc(0.5 * var(--unit)) calc(0.6 * var(--unit));
    padding: calc(0.4 * var(--unit)) calc(0.8 * var(--unit)) calc(0.7 * var(--unit));
  }
}

/* A phone on its side needs all the height that it can get for the street. */
@container sideways (width > 0) {
  .dock {
    --controls-row: calc(4 * var(--unit));
    --go-column: calc(9.5 * var(--unit));
    --status-size: calc(0.8 * var(--unit));
    --warning-size: calc(0.75 * var(--unit));
  }

  .extras button { min-height: calc(1.8 * var(--unit)); }
}

/* A small one has no room for the words beside the controls. */
@container small-sideways (width > 0) {
  .dock {
    --status-row: calc(2 * var(--unit));
    grid-template: var(--two-rows);
    gap: calc(0.2 * var(--unit)) calc(0.4 * var(--unit));
    padding: calc(0.3 * var(--unit)) calc(0.5 * var(--unit));
  }
}

@container long-sideways (width > 0) {
  .dock {
    --aim-column: calc(9 * var(--unit));
    grid-template: var(--one-row);
    gap: calc(0.5 * var(--unit)) calc(0.7 * var(--unit));
    padding: calc(0.3 * var(--unit)) calc(0.8 * var(--unit));

    @media (width >= 1000px) { & p { text-align: start; } }
  }
}

@container roomy (width > 0) {
  .dock {
    --controls-row: calc(4.5 * var(--unit));
    --go-column: calc(12 * var(--unit));
    --warning-size: calc(0.95 * var(--unit));
    gap: calc(0.5 * var(--unit)) calc(1.5 * var(--unit));

    @media (width < 1000px) {
      --status-row: calc(2.5 * var(--unit));
      --status-size: var(--unit);
      grid-template: var(--two-rows);
      padding: calc(0.4 * var(--unit)) calc(0.8 * var(--unit)) calc(0.7 * var(--unit));
    }

    /* Larger text needs a row of its own for longer. 62.5em is 1000px when text is 16px. */
    @media (1000px <= width < 62.5em) {
      --status-row: calc(3 * var(--unit));
      --status-size: calc(1.2 * var(--unit));
      grid-template: var(--two-rows);
      padding: calc(0.4 * var(--unit)) calc(1.25 * var(--unit)) calc(0.7 * var(--unit));
    }

    @media (width >= 1000px) and (width >= 62.5em) {
      --aim-column: calc(15 * var(--unit));
      --status-size: calc(1.2 * var(--unit));
      grid-template: var(--one-row);
      padding: calc(0.7 * var(--unit)) calc(1.25 * var(--unit));

      & p { text-align: start; }
    }
  }
}

/* The big button's longest words may need two lines. */
@container phone (width > 0) {
  .go { grid-template-rows: auto minmax(calc(1.2 * var(--unit)), auto); padding: 0; }
  .go span { align-self: end; line-height: 1; white-space: normal; }
}

@container narrow (width > 0) {
  .extras { height: 100%; }
  .go span { font-size: min(1em, 3.75vw); }
}

/* THE DINER'S CARD */

/* With its dish and its tallies, it may need more height than the street has, so it can cover the dock. */
.served {
  position: fixed;
  z-index: 1;
  inset: 0 30% 0 0;
  display: grid;
  gap: calc(0.6 * var(--unit));
  justify-items: center;
  width: min(calc(26 * var(--unit)), 100% - calc(1.5 * var(--unit)));
  height: fit-content;
  max-height: 100%;
  margin: auto;
  padding: calc(1.5 * var(--unit));
  overflow: auto;
  text-align: center;
  animation: arrive 400ms ease-out;
}

@keyframes arrive { from { opacity: 0; translate: 0 1rem; } }

.served h2 { font-size: calc(1.7 * var(--unit)); }
.served canvas { width: calc(9 * var(--unit)); height: auto; }
.served .row { justify-content: center; }
.onward { background: var(--gold); }

.thanks {
  font: italic calc(1.2 * var(--unit)) / 1.3 var(--font-heading);
}

.thanks cite {
  display: block;
  font: calc(0.85 * var(--unit)) / 2 var(--font-sans);
}

/* A tall window has room for it inside the street. With the dock under it, it needs 672px before it can grow. */
@container roomy (width > 0) {
  @media (height >= 640px) {
    .served { --least-height: 672; position: absolute; z-index: auto; }
  }
}

@container upright (width > 0) {
  .served { gap: calc(0.3 * var(--unit)); padding: calc(1.1 * var(--unit)); }

  /* On the narrowest phones, the tallest card would scroll unless it's packed closer. */
  @media (width < 400px) {
    .served { padding-inline: calc(0.8 * var(--unit)); line-height: 1.25; }
    .served button { padding-inline: 0.4em; }
  }
}

@container sideways (width > 0) {
  .served { gap: calc(0.1 * var(--unit)); padding: calc(0.9 * var(--unit)); }
  .served h2 { font-size: calc(1.3 * var(--unit)); }
  .thanks { font-size: var(--unit); }
}

/* It covers the controls, which have done their job, and leaves the diner in view. */
@container narrow (width > 0) {
  .served { inset: auto 0 calc(0.5 * var(--unit)); }
}

@container cramped (width > 0) {
  .served canvas { width: calc(6 * var(--unit)); }
}

/* THE DIALOGS */

dialog h2 { font-size: 1.7rem; }
dialog h2:focus { outline: none; }

/* The list is long, so it scrolls by itself, and its way out stays in sight. So does the panel over it. */
.streets, .carry {
  display: grid;
  grid-template: minmax(0, 1fr) auto / minmax(0, 1fr);
  gap: 0.4rem;
  padding: 0.6rem 0.6rem 1rem;
}

:is(.streets, .carry) > div {
  display: grid;
  gap: 0.7rem;
  padding: 0.6rem min(0.9rem, 2vw);
  overflow-y: auto;
  scroll-padding: 0.6rem;
}

:is(.streets, .carry) :is(h2, h3, p) { margin: 0; }
:is(.streets, .carry) footer { flex-wrap: nowrap; align-items: center; margin: 0 min(0.9rem, 2vw); }

/* THE LIST OF STREETS */

/* In a narrow window, larger text takes no room from the list, and stops growing where it wouldn't fit. */
.streets { max-width: calc(100% - min(2em, 32px) - 6px); }
.streets button { font-size: min(1em, 5vw); }
.streets footer button { padding-inline: min(0.75rem, 2.5vw); }
.streets h3 { margin-top: 0.6rem; font: 700 1.3rem var(--font-heading); }

.orders {
  display: grid;
  grid-template-columns: repeat(auto-fit, minmax(min(11rem, 100%), 1fr));
  gap: 0.5rem;
}

.orders button {
  display: grid;
  gap: 0.15rem;
  justify-content: start;
  justify-items: start;
  height: auto;
  padding: 0.65rem 0.9rem;
  background: var(--mint);
}

.orders button:nth-child(3n + 2) { background: var(--rose); }
.orders button:nth-child(3n) { background: var(--butter); }
.orders [aria-current="true"] { box-shadow: inset 0 0 0 2px var(--ink); }
.orders strong { font: 700 min(1.05rem, 6vw) var(--font-heading); }

.orders button > span {
  display: flex;
  gap: 0.4rem;
  align-items: center;
  font-weight: 400;
}

.stars, .stars span { display: inline-flex; }
.stars svg { width: 1em; height: 1em; }
.stars .won svg { fill: var(--gold); }

.night-orders {
  display: grid;
  grid-template-columns: repeat(5, minmax(0, 1fr));
  gap: 0.3rem;
}

.night-orders button {
  display: grid;
  gap: 0;
  min-width: 0;
  height: auto;
  padding: 0.35rem 0;
  color: var(--cream);
  background: var(--teal);
  box-shadow: inset 0 3px 0 rgb(255 255 255 / 0.2);
}

.night-orders .fed { color: var(--ink); background: var(--gold); box-shadow: var(--gloss); }
.night-orders [aria-current="true"] { box-shadow: inset 0 0 0 2px var(--cream); }
.night-orders strong { font: 700 min(1.05rem, 6vw) var(--font-heading); }
.night-orders button > span { position: relative; font-size: min(0.7rem, 3.5vw); font-weight: 400; }

/* THE PANEL FOR CARRYING SUPPERS */

.carry h2 { grid-column: 1 / -1; font-size: 1.3rem; }

.own-code, .carry form {
  display: grid;
  grid-template-columns: minmax(0, 1fr) auto;
  gap: 0.3rem 0.5rem;
  align-content: start;
  align-items: center;
  font-size: 0.875rem;
}

.carry form > label, .carry textarea { grid-column: 1 / -1; }
.carry :is(label, small, textarea, p) { line-height: 1.15; }

.carry :is(textarea, input) {
  border: var(--rim);
  font-family: ui-monospace, monospace;
  font-variant-ligatures: none;
}

.carry input { font-size: 1rem; }
.carry textarea { min-height: 0; font-size: inherit; word-break: break-all; resize: none; }
.carry footer { padding: 0; }
.carry footer p { flex: 1; font-weight: 600; }

/* The box goes beside the code, or nobody would know to scroll to it. */
@container sideways (width > 0) {
  .carry { width: min(44rem, 100% - 1rem); max-width: none; max-height: calc(100dvh - 1rem); }
  .carry > div { grid-template-columns: 1fr 1fr; row-gap: 0.3rem; }
}

/* THE HELP */

.help { width: min(44rem, 100% - 1.5rem); }
.help .shortcuts { display: block; columns: 11rem; column-gap: 2rem; }
.help .shortcuts > * { break-inside: avoid; }

.legend {
  padding: 0;
  list-style: none;
}

.legend li {
  --dot: var(--cream);
  --size: 3px;
  padding-left: 1.8rem;
  background: radial-gradient(
    circle at 0.7rem 0.7rem,
    var(--dot) var(--size),
    var(--ink) calc(var(--size) + 0.5px) calc(var(--size) + 2px),
    transparent calc(var(--size) + 2.5px)
  );
}

.legend .golden { --dot: var(--gold); --size: 6px; }
.legend .safe { --dot: var(--jade); --size: 4px; }
