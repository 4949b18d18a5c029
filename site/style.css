@import "stet/look";

@palette { color: #27626e }

:root {
  --ink: #2c3547;
  --cream: #fff9e9;
  --mint: #a5dcc3;
  --jade: #3fae92;
  --teal: #27626e;
  --rose: #f3aeb0;
  --butter: #fce5a3;
  --gold: #f7c142;
  --chilli: #a8233f;
  --rim: 2px solid var(--ink);
  --gloss: inset 0 3px 0 rgb(255 255 255 / 0.55), inset 0 -4px 0 rgb(44 53 71 / 0.12);
  --radius: 12px;
  --font-heading: "Iowan Old Style", "Palatino Linotype", Georgia, serif;
}

main {
  display: grid;
  grid-template: minmax(0, 1fr) auto / minmax(0, 1fr);
  height: 100dvh;
  color: var(--ink);
  background: var(--mint);
}

h2 { font-family: var(--font-heading); }
.stage :is(h2, p) { margin: 0; }

/* Buttons are enamel tiles, like everything else in the street. */
button {
  border: var(--rim);
  color: var(--ink);
  background: var(--cream);
  box-shadow: var(--gloss);
  font-weight: 600;
  touch-action: manipulation;
  user-select: none;
}

button:hover:enabled { filter: brightness(1.05); }

/*
 * What's round the street is measured in --unit, which is a rem wherever there's room. Each layout
 * fits its least window at 16px, and --room is the unit at which this window would be just that size.
 */
main { --room: min(100vw / 37.5, 100dvh / 30); }

.top, .served, .dock {
  --unit: min(1rem, max(16px, var(--room)));
  --spacing: calc(0.25 * var(--unit));
  --control-height: calc(2 * var(--unit));
  font-size: calc(0.875 * var(--unit));

  /* Stet's look is larger on a touch screen. */
  @media (pointer: coarse) {
    --control-height: calc(2.75 * var(--unit));
    font-size: var(--unit);
  }
}

/* The street */

.stage {
  position: relative;
  overflow: hidden;
}

.stage > canvas {
  display: block;
  width: 100%;
  height: 100%;
  cursor: pointer;
  touch-action: none;
  -webkit-tap-highlight-color: transparent;
}

.stage > canvas.aiming { cursor: move; }

.top {
  position: absolute;
  inset: calc(0.75 * var(--unit)) calc(0.75 * var(--unit)) auto;
  display: flex;
  gap: calc(0.5 * var(--unit));
  align-items: start;
  justify-content: space-between;
  pointer-events: none;
}

.sign {
  padding: calc(0.5 * var(--unit)) calc(1.1 * var(--unit));
  border: var(--rim);
  border-radius: 14px;
  color: var(--cream);
  background: var(--teal);
  box-shadow: inset 0 0 0 2px var(--teal), inset 0 0 0 4px var(--cream);
}

.sign h2 { font-size: calc(1.2 * var(--unit)); }
.sign p { font-size: calc(0.8 * var(--unit)); }

.tools {
  display: flex;
  gap: calc(0.4 * var(--unit));
  pointer-events: auto;
}

.tools button { width: calc(2.5 * var(--unit)); height: calc(2.5 * var(--unit)); }
.tools svg { width: calc(1.2 * var(--unit)); height: calc(1.2 * var(--unit)); }
.tools [aria-pressed="true"] { background: var(--gold); }

/* The diner's card, and the dialogs */

.served, dialog {
  border: 3px solid var(--ink);
  border-radius: 22px;
  color: var(--ink);
  background: var(--cream);
  box-shadow: inset 0 0 0 5px var(--cream), inset 0 0 0 8px var(--rose), 0 12px 40px rgb(44 53 71 / 0.35);
}

.served {
  position: absolute;
  inset: 0 30% 0 0;
  display: grid;
  gap: calc(0.6 * var(--unit));
  justify-items: center;
  width: min(calc(26 * var(--unit)), 100% - calc(1.5 * var(--unit)));
  height: fit-content;
  max-height: 100%;
  margin: auto;
  padding: calc(1.5 * var(--unit));
  overflow: auto;
  text-align: center;
  animation: arrive 400ms ease-out;
}

@keyframes arrive { from { opacity: 0; translate: 0 1rem; } }

.served h2 { font-size: calc(1.7 * var(--unit)); }
.served canvas { width: calc(9 * var(--unit)); height: auto; }
.served .row { justify-content: center; }
.onward { background: var(--gold); }

.thanks {
  font: italic calc(1.2 * var(--unit)) / 1.3 var(--font-heading);
}

.thanks cite {
  display: block;
  font: calc(0.85 * var(--unit)) / 2 var(--font-sans);
}

.stars, .stars span { display: inline-flex; }
.stars svg { width: 1em; height: 1em; }
.stars .won svg { fill: var(--gold); }

.orders {
  display: grid;
  grid-template-columns: repeat(auto-fit, minmax(min(11rem, 100%), 1fr));
  gap: 0.5rem;
}

.orders button {
  display: grid;
  gap: 0.15rem;
  justify-content: start;
  justify-items: start;
  height: auto;
  padding: 0.65rem 0.9rem;
  background: var(--mint);
}

.orders button:nth-child(3n + 2) { background: var(--rose); }
.orders button:nth-child(3n) { background: var(--butter); }
.orders [aria-current="true"] { box-shadow: inset 0 0 0 2px var(--ink); }
.orders strong { font: 700 min(1.05rem, 6vw) var(--font-heading); }

.orders button > span {
  display: flex;
  gap: 0.4rem;
  align-items: center;
  font-weight: 400;
}

/* The list is long, so it scrolls by itself, and its way out stays in sight. So does the panel over it. */
.streets, .carry {
  display: grid;
  grid-template: minmax(0, 1fr) auto / minmax(0, 1fr);
  gap: 0.4rem;
  padding: 0.6rem 0.6rem 1rem;
}

:is(.streets, .carry) > div {
  display: grid;
  gap: 0.7rem;
  padding: 0.6rem min(0.9rem, 2vw);
  overflow-y: auto;
  scroll-padding: 0.6rem;
}

:is(.streets, .carry) :is(h2, h3, p) { margin: 0; }
.streets h3 { margin-top: 0.6rem; font: 700 1.3rem var(--font-heading); }
:is(.streets, .carry) footer { flex-wrap: nowrap; align-items: center; margin: 0 min(0.9rem, 2vw); }
.streets footer button { padding-inline: min(0.75rem, 2.5vw); }

/* In a narrow window, larger text takes no room from the list, and stops growing where it wouldn't fit. */
.streets { max-width: calc(100% - min(2em, 32px) - 6px); }
.streets button { font-size: min(1em, 5vw); }

.night-orders {
  display: grid;
  grid-template-columns: repeat(5, minmax(0, 1fr));
  gap: 0.3rem;
}

.night-orders button {
  display: grid;
  gap: 0;
  min-width: 0;
  height: auto;
  padding: 0.35rem 0;
  color: var(--cream);
  background: var(--teal);
  box-shadow: inset 0 3px 0 rgb(255 255 255 / 0.2);
}

.night-orders .fed { color: var(--ink); background: var(--gold); box-shadow: var(--gloss); }
.night-orders [aria-current="true"] { box-shadow: inset 0 0 0 2px var(--cream); }
.night-orders strong { font: 700 min(1.05rem, 6vw) var(--font-heading); }
.night-orders button > span { position: relative; font-size: min(0.7rem, 3.5vw); font-weight: 400; }

.carry h2 { grid-column: 1 / -1; font-size: 1.3rem; }

.own-code, .carry form {
  display: grid;
  grid-template-columns: minmax(0, 1fr) auto;
  gap: 0.3rem 0.5rem;
  align-content: start;
  align-items: center;
  font-size: 0.875rem;
}

.carry form > label, .carry textarea { grid-column: 1 / -1; }
.carry :is(label, small, textarea, p) { line-height: 1.15; }

.carry :is(textarea, input) {
  border: var(--rim);
  font-family: ui-monospace, monospace;
  font-variant-ligatures: none;
}

.carry input { font-size: 1rem; }
.carry textarea { min-height: 0; font-size: inherit; word-break: break-all; resize: none; }
.carry footer { padding: 0; }
.carry footer p { flex: 1; font-weight: 600; }

/* On a phone that's on its side, the box goes beside the code, or nobody would know to scroll to it. */
@media (height < 480px) and (width >= 480px) {
  .carry { width: min(44rem, 100% - 1rem); max-width: none; max-height: calc(100dvh - 1rem); }
  .carry > div { grid-template-columns: 1fr 1fr; row-gap: 0.3rem; }
}

dialog h2 { font-size: 1.7rem; }
dialog h2:focus { outline: none; }

.help { width: min(44rem, 100% - 1.5rem); }
.help .shortcuts { display: block; columns: 11rem; column-gap: 2rem; }
.help .shortcuts > * { break-inside: avoid; }

.legend {
  padding: 0;
  list-style: none;
}

.legend li {
  --dot: var(--cream);
  --size: 3px;
  padding-left: 1.8rem;
  background: radial-gradient(
    circle at 0.7rem 0.7rem,
    var(--dot) var(--size),
    var(--ink) calc(var(--size) + 0.5px) calc(var(--size) + 2px),
    transparent calc(var(--size) + 2.5px)
  );
}

.legend .golden { --dot: var(--gold); --size: 6px; }
.legend .safe { --dot: var(--jade); --size: 4px; }

/* The dock. Its height doesn't depend on its words, so the street never jumps. */

.dock {
  display: grid;
  grid-template:
    "status aim extras go" calc(4.5 * var(--unit))
    / minmax(0, 1fr) calc(15 * var(--unit)) auto calc(12 * var(--unit));
  gap: calc(0.5 * var(--unit)) calc(1.5 * var(--unit));
  align-items: center;
  padding: calc(0.7 * var(--unit)) calc(1.25 * var(--unit));
  border-top: 3px solid var(--ink);
  background: var(--cream);
}

.dock p {
  grid-area: status;
  margin: 0;
  font: calc(1.2 * var(--unit)) / 1.25 var(--font-heading);
}

/* A warning has a line of its own, which the hint under it shrinks to make room for. */
.dock p:has(strong) { font-size: calc(0.95 * var(--unit)); line-height: 1.15; }
.dock p strong { display: block; color: var(--chilli); }

.aim {
  grid-area: aim;
  display: grid;
  gap: calc(0.4 * var(--unit));
}

.aim label {
  display: flex;
  gap: calc(0.4 * var(--unit));
  align-items: center;
  font-weight: 600;
}

.aim label > :first-child { flex: 0 0 calc(3 * var(--unit)); }

.aim input {
  flex: 1;
  min-width: 0;
  min-height: calc(1.6 * var(--unit));
}

.notch {
  flex: 0 0 calc(1.2 * var(--unit));
  text-align: end;
  font-variant-numeric: tabular-nums;
}

.extras {
  grid-area: extras;
  display: grid;
  gap: calc(0.3 * var(--unit));
}

.extras button {
  min-height: calc(2.1 * var(--unit));
  padding-block: 0;
  justify-content: start;
  background: var(--mint);
}

.go {
  grid-area: go;
  display: grid;
  grid-template-rows: auto calc(1.2 * var(--unit));
  gap: 0;
  align-content: center;
  height: 100%;
  border-radius: 16px;
  background: var(--rose);
  transition: none;
}

.go strong { font: 700 calc(1.6 * var(--unit)) / 1.1 var(--font-heading); }
.dock .ready { background: var(--gold); }

/* Larger words need a row of their own in a wider window too, but they mustn't shrink there. */
@media (1000px <= width < 62.5em) and (height >= 480px) {
  .dock {
    grid-template:
      "status status status" calc(3 * var(--unit))
      "aim extras go" calc(4.5 * var(--unit)) / minmax(0, 1fr) auto calc(12 * var(--unit));
    padding-block: calc(0.4 * var(--unit)) calc(0.7 * var(--unit));
  }

  .dock p { text-align: center; }
}

@media (width < 1000px) {
  .dock {
    grid-template:
      "status status status" calc(2.5 * var(--unit))
      "aim extras go" calc(4.5 * var(--unit)) / minmax(0, 1fr) auto calc(12 * var(--unit));
    padding: calc(0.4 * var(--unit)) calc(0.8 * var(--unit)) calc(0.7 * var(--unit));
  }

  .dock p {
    font-size: var(--unit);
    text-align: center;
  }
}

@media (width < 600px) {
  main { --room: min(100vw / 22.5, 100dvh / 40); }

  .dock {
    grid-template:
      "status status" calc(3.5 * var(--unit))
      "aim aim" auto
      "extras go" calc(5 * var(--unit)) / auto minmax(0, 1fr);
    column-gap: calc(0.6 * var(--unit));
  }

  .dock p:has(strong) { font-size: calc(0.85 * var(--unit)); }
  .extras { height: 100%; }
  .go span { font-size: min(1em, 3.75vw); }
  .sign { padding-inline: calc(0.8 * var(--unit)); }
  .sign h2 { font-size: calc(1.05 * var(--unit)); }
  .sign p { font-size: calc(0.7 * var(--unit)); }
  .tools { gap: calc(0.2 * var(--unit)); }
  .tools button { width: min(calc(2.3 * var(--unit)), 10.5vw); min-width: 0; }

  /* The card covers the controls, which have done their job, and leaves the diner in view. */
  .served {
    position: fixed;
    z-index: 1;
    inset: auto 0 calc(0.5 * var(--unit));
    gap: calc(0.3 * var(--unit));
    padding: calc(1.1 * var(--unit));
  }
}

/* Where the card is inside the street, it only grows as far as the dock leaves it room. */
@media (height >= 640px) and (width >= 600px) {
  .served { --room: min(100vw / 37.5, 100dvh / 42); }
}

/* With its dish and its tallies, the card may need more height than a short window's street has. */
@media (height < 640px) {
  .served { position: fixed; z-index: 1; }
}

/* Where there's little sky, or its words would wrap, the sign shrinks to keep clear of the highest trays. */
@media (height < 480px), (height < 640px) and (width < 600px), (width < 360px) {
  main { --room: min(100vw / 20, 100dvh / 30); }
  .top { inset: calc(0.4 * var(--unit)) calc(0.4 * var(--unit)) auto; gap: calc(0.3 * var(--unit)); }
  .sign { padding: calc(0.35 * var(--unit)) calc(0.6 * var(--unit)); }
  .sign h2 { font-size: calc(0.95 * var(--unit)); line-height: 1.15; }
  .sign p { font-size: calc(0.7 * var(--unit)); line-height: 1.15; }
  .served canvas { width: calc(6 * var(--unit)); }
}

/* A phone on its side needs all the height that it can get for the street. */
@media (height < 480px) and (width >= 480px) {
  main { --room: min(100vw / 43.75, 100dvh / 20); }

  .dock {
    grid-template:
      "status aim extras go" calc(4 * var(--unit))
      / minmax(0, 1fr) calc(9 * var(--unit)) auto calc(9.5 * var(--unit));
    column-gap: calc(0.7 * var(--unit));
    padding: calc(0.3 * var(--unit)) calc(0.8 * var(--unit));
  }

  .dock p { font-size: calc(0.8 * var(--unit)); }
  .dock p:has(strong) { font-size: calc(0.75 * var(--unit)); }
  .extras button { min-height: calc(1.8 * var(--unit)); }
  .served { gap: calc(0.1 * var(--unit)); padding: calc(0.9 * var(--unit)); }
  .served h2 { font-size: calc(1.3 * var(--unit)); }
  .thanks { font-size: var(--unit); }
}

/* A small one has no room for the words beside the controls. */
@media (height < 480px) and (480px <= width < 700px) {
  main { --room: min(100vw / 30, 100dvh / 20); }

  .dock {
    grid-template:
      "status status status" calc(2 * var(--unit))
      "aim extras go" calc(4 * var(--unit)) / minmax(0, 1fr) auto calc(9.5 * var(--unit));
    gap: calc(0.2 * var(--unit)) calc(0.4 * var(--unit));
    padding-inline: calc(0.5 * var(--unit));
  }
}

/* On a phone, the button's longest words may need two lines. */
@media (height < 480px), (width < 600px) {
  .go { grid-template-rows: auto minmax(calc(1.2 * var(--unit)), auto); padding: 0; }
  .go span { align-self: end; line-height: 1; white-space: normal; }
}

/* On the narrowest, the tallest card would scroll unless it's packed closer. */
@media (width < 400px) {
  .served { padding-inline: calc(0.8 * var(--unit)); line-height: 1.25; }
  .served button { padding-inline: 0.4em; }
}
