@import "stet/look";

@palette { color: #27626e }

:root {
  --ink: #2c3547;
  --cream: #fff9e9;
  --mint: #a5dcc3;
  --jade: #3fae92;
  --teal: #27626e;
  --rose: #f3aeb0;
  --butter: #fce5a3;
  --gold: #f7c142;
  --chilli: #a8233f;
  --rim: 2px solid var(--ink);
  --gloss: inset 0 3px 0 rgb(255 255 255 / 0.55), inset 0 -4px 0 rgb(44 53 71 / 0.12);
  --radius: 12px;
  --font-heading: "Iowan Old Style", "Palatino Linotype", Georgia, serif;
}

main {
  display: grid;
  grid-template: minmax(0, 1fr) auto / minmax(0, 1fr);
  height: 100dvh;
  color: var(--ink);
  background: var(--mint);
}

h2 { font-family: var(--font-heading); }
.stage :is(h2, p) { margin: 0; }

/* Buttons are enamel tiles, like everything else in the street. */
button {
  border: var(--rim);
  color: var(--ink);
  background: var(--cream);
  box-shadow: var(--gloss);
  font-weight: 600;
  touch-action: manipulation;
  user-select: none;
}

button:hover:enabled { filter: brightness(1.05); }

/* The street */

.stage {
  position: relative;
  overflow: hidden;
}

.stage > canvas {
  display: block;
  width: 100%;
  height: 100%;
  cursor: pointer;
  touch-action: none;
  -webkit-tap-highlight-color: transparent;
}

.stage > canvas.aiming { cursor: move; }

.top {
  position: absolute;
  inset: 0.75rem 0.75rem auto;
  display: flex;
  gap: 0.5rem;
  align-items: start;
  justify-content: space-between;
  pointer-events: none;
}

.sign {
  padding: 0.5rem 1.1rem;
  border: var(--rim);
  border-radius: 14px;
  color: var(--cream);
  background: var(--teal);
  box-shadow: inset 0 0 0 2px var(--teal), inset 0 0 0 4px var(--cream);
}

.sign h2 { font-size: 1.2rem; }
.sign p { font-size: 0.8rem; }

.tools {
  display: flex;
  gap: 0.4rem;
  pointer-events: auto;
}

.tools button { width: 2.5rem; height: 2.5rem; }
.tools svg { width: 1.2rem; height: 1.2rem; }
.tools [aria-pressed="true"] { background: var(--gold); }

/* The diner's card, and the dialogs */

.served, dialog {
  border: 3px solid var(--ink);
  border-radius: 22px;
  color: var(--ink);
  background: var(--cream);
  box-shadow: inset 0 0 0 5px var(--cream), inset 0 0 0 8px var(--rose), 0 12px 40px rgb(44 53 71 / 0.35);
}

.served {
  position: absolute;
  inset: 0 30% 0 0;
  display: grid;
  gap: 0.6rem;
  justify-items: center;
  width: min(26rem, 100% - 1.5rem);
  height: fit-content;
  max-height: 100%;
  margin: auto;
  padding: 1.5rem;
  overflow: auto;
  text-align: center;
  animation: arrive 400ms ease-out;
}

@keyframes arrive { from { opacity: 0; translate: 0 1rem; } }

.served h2, dialog h2 { font-size: 1.7rem; }
.served canvas { width: 9rem; height: auto; }
.served .row { justify-content: center; }
.onward { background: var(--gold); }

.thanks {
  font: italic 1.2rem / 1.3 var(--font-heading);
}

.thanks cite {
  display: block;
  font: 0.85rem / 2 var(--font-sans);
}

.stars, .stars span { display: inline-flex; }
.stars svg { width: 1em; height: 1em; }
.stars .won svg { fill: var(--gold); }

.orders {
  display: grid;
  grid-template-columns: repeat(auto-fit, minmax(11rem, 1fr));
  gap: 0.5rem;
}

.orders button {
  display: grid;
  gap: 0.15rem;
  justify-content: start;
  justify-items: start;
  height: auto;
  padding: 0.65rem 0.9rem;
  background: var(--mint);
}

.orders button:nth-child(3n + 2) { background: var(--rose); }
.orders button:nth-child(3n) { background: var(--butter); }
.orders [aria-current="true"] { box-shadow: inset 0 0 0 2px var(--ink); }
.orders strong { font: 700 1.05rem var(--font-heading); }

.orders button > span {
  display: flex;
  gap: 0.4rem;
  align-items: center;
  font-weight: 400;
}

/* The list is long, so it scrolls by itself, and its way out stays in sight. So does the panel over it. */
.streets, .carry {
  display: grid;
  grid-template: minmax(0, 1fr) auto / minmax(0, 1fr);
  gap: 0.4rem;
  padding: 0.6rem 0.6rem 1rem;
}

:is(.streets, .carry) > div {
  display: grid;
  gap: 0.7rem;
  padding: 0.6rem min(0.9rem, 2vw);
  overflow-y: auto;
  scroll-padding: 0.6rem;
}

:is(.streets, .carry) :is(h2, h3, p) { margin: 0; }
.streets h3 { margin-top: 0.6rem; font: 700 1.3rem var(--font-heading); }
:is(.streets, .carry) footer { flex-wrap: nowrap; align-items: center; margin: 0 min(0.9rem, 2vw); }
.streets footer button { padding-inline: min(0.75rem, 2.5vw); }

.night-orders {
  display: grid;
  grid-template-columns: repeat(5, minmax(0, 1fr));
  gap: 0.3rem;
}

.night-orders button {
  display: grid;
  gap: 0;
  min-width: 0;
  height: auto;
  padding: 0.35rem 0;
  color: var(--cream);
  background: var(--teal);
  box-shadow: inset 0 3px 0 rgb(255 255 255 / 0.2);
}

.night-orders .fed { color: var(--ink); background: var(--gold); box-shadow: var(--gloss); }
.night-orders [aria-current="true"] { box-shadow: inset 0 0 0 2px var(--cream); }
.night-orders strong { font: 700 1.05rem var(--font-heading); }
.night-orders button > span { position: relative; font-size: 0.7rem; font-weight: 400; }

.carry h2 { grid-column: 1 / -1; font-size: 1.3rem; }

.own-code, .carry form {
  display: grid;
  grid-template-columns: minmax(0, 1fr) auto;
  gap: 0.3rem 0.5rem;
  align-content: start;
  align-items: center;
  font-size: 0.875rem;
}

.carry form > label, .carry textarea { grid-column: 1 / -1; }
.carry :is(label, small, textarea, p) { line-height: 1.15; }

.carry :is(textarea, input) {
  border: var(--rim);
  font-family: ui-monospace, monospace;
  font-variant-ligatures: none;
}

.carry input { font-size: 1rem; }
.carry textarea { min-height: 0; font-size: inherit; word-break: break-all; resize: none; }
.carry footer { padding: 0; }
.carry footer p { flex: 1; font-weight: 600; }

/* On a phone that's on its side, the box goes beside the code, or nobody would know to scroll to it. */
@media (height < 480px) and (width >= 480px) {
  .carry { width: min(44rem, 100% - 1rem); max-width: none; max-height: calc(100dvh - 1rem); }
  .carry > div { grid-template-columns: 1fr 1fr; row-gap: 0.3rem; }
}

dialog h2:focus { outline: none; }

.help { width: min(44rem, 100% - 1.5rem); }
.help .shortcuts { display: block; columns: 11rem; column-gap: 2rem; }
.help .shortcuts > * { break-inside: avoid; }

.legend {
  padding: 0;
  list-style: none;
}

.legend li {
  --dot: var(--cream);
  --size: 3px;
  padding-left: 1.8rem;
  background: radial-gradient(
    circle at 0.7rem 0.7rem,
    var(--dot) var(--size),
    var(--ink) calc(var(--size) + 0.5px) calc(var(--size) + 2px),
    transparent calc(var(--size) + 2.5px)
  );
}

.legend .golden { --dot: var(--gold); --size: 6px; }
.legend .safe { --dot: var(--jade); --size: 4px; }

/* The dock. Its height doesn't depend on its words, so the street never jumps. */

.dock {
  display: grid;
  grid-template: "status aim extras go" 4.5rem / minmax(0, 1fr) 15rem auto 12rem;
  gap: 0.5rem 1.5rem;
  align-items: center;
  padding: 0.7rem 1.25rem;
  border-top: 3px solid var(--ink);
  background: var(--cream);
}

.dock p {
  grid-area: status;
  margin: 0;
  font: 1.2rem / 1.25 var(--font-heading);
}

/* A warning has a line of its own, which the hint under it shrinks to make room for. */
.dock p:has(strong) { font-size: 0.95rem; line-height: 1.15; }
.dock p strong { display: block; color: var(--chilli); }

.aim {
  grid-area: aim;
  display: grid;
  gap: 0.4rem;
}

.aim label {
  display: flex;
  gap: 0.4rem;
  align-items: center;
  font-weight: 600;
}

.aim label > :first-child { flex: 0 0 3rem; }

.aim input {
  flex: 1;
  min-width: 0;
  min-height: 1.6rem;
}

.notch {
  flex: 0 0 1.2rem;
  text-align: end;
  font-variant-numeric: tabular-nums;
}

.extras {
  grid-area: extras;
  display: grid;
  gap: 0.3rem;
}

.extras button {
  min-height: 2.1rem;
  padding-block: 0;
  justify-content: start;
  background: var(--mint);
}

.go {
  grid-area: go;
  display: grid;
  grid-template-rows: auto 1.2rem;
  gap: 0;
  align-content: center;
  height: 100%;
  border-radius: 16px;
  background: var(--rose);
  transition: none;
}

.go strong { font: 700 1.6rem / 1.1 var(--font-heading); }
.dock .ready { background: var(--gold); }

@media (width < 1000px) {
  .dock {
    grid-template:
      "status status status" 2.5rem
      "aim extras go" 4.5rem / minmax(0, 1fr) auto 12rem;
    padding: 0.4rem 0.8rem 0.7rem;
  }

  .dock p {
    font-size: 1rem;
    text-align: center;
  }
}

@media (width < 600px) {
  .dock {
    grid-template:
      "status status" 3.5rem
      "aim aim" auto
      "extras go" 5rem / auto minmax(0, 1fr);
    column-gap: 0.6rem;
  }

  .dock p:has(strong) { font-size: 0.85rem; }
  .extras { height: 100%; }
  .go span { font-size: min(1em, 3.75vw); }
  .sign { padding-inline: 0.8rem; }
  .sign h2 { font-size: 1.05rem; }
  .sign p { font-size: 0.7rem; }
  .tools { gap: 0.2rem; }
  .tools button { width: min(2.3rem, 10.5vw); min-width: 0; }

  /* The card covers the controls, which have done their job, and leaves the diner in view. */
  .served { position: fixed; z-index: 1; inset: auto 0 0.5rem; gap: 0.3rem; padding: 1.1rem; }
}

/* With its dish and its tallies, the card may need more height than a short window's street has. */
@media (height < 640px) {
  .served { position: fixed; z-index: 1; }
}

/* Where there's little sky, or its words would wrap, the sign shrinks to keep clear of the highest trays. */
@media (height < 480px), (height < 640px) and (width < 600px), (width < 360px) {
  .top { inset: 0.4rem 0.4rem auto; gap: 0.3rem; }
  .sign { padding: 0.35rem 0.6rem; }
  .sign h2 { font-size: 0.95rem; line-height: 1.15; }
  .sign p { font-size: 0.7rem; line-height: 1.15; }
  .served canvas { width: 6rem; }
}

/* A phone on its side needs all the height that it can get for the street. */
@media (height < 480px) and (width >= 480px) {
  .dock {
    grid-template: "status aim extras go" 4rem / minmax(0, 1fr) 9rem auto 9.5rem;
    column-gap: 0.7rem;
    padding: 0.3rem 0.8rem;
  }

  .dock p { font-size: 0.8rem; }
  .dock p:has(strong) { font-size: 0.75rem; }
  .extras button { min-height: 1.8rem; }
  .go { padding-inline: 0; }
  .served { gap: 0.1rem; padding: 0.9rem; }
  .served h2 { font-size: 1.3rem; }
  .thanks { font-size: 1rem; }
}

/* A small one has no room for the words beside the controls. */
@media (height < 480px) and (480px <= width < 700px) {
  .dock {
    grid-template:
      "status status status" 2rem
      "aim extras go" 4rem / minmax(0, 1fr) auto 9.5rem;
    gap: 0.2rem 0.4rem;
    padding-inline: 0.5rem;
  }
}
