@import "stet/look";
@palette { color: #f5b04a; gray: cool }

/* The measurements of the panel, the bars, the margins and the close-up are variables that
   src/page/frame.stet sets on <main>. */

:root {
  --font-size: 13px;
  --radius: 7px;
  --glass: rgb(10 12 30 / 0.88);
  --rule: rgb(170 180 255 / 0.14);
  --faint: #a3a9cc;
  --gold: #ffc266;
  --alarm: #ff7587;
  --inspector-width: 290px;
}

html, body { height: 100%; overflow: hidden; background: #0a0c1e; }
main { color: #eef0ff; font-variant-numeric: tabular-nums; }

#stage { position: fixed; inset: 0; width: 100%; height: 100%; touch-action: none; outline-offset: -1px; outline-color: var(--rule); }
.no-gpu { position: fixed; top: 40%; left: 50%; font-size: 1.2rem; }

/* Floor numbers and bank letters. Their size has to agree with signs.stet. */

.signs span {
  position: fixed;
  inset: 0 auto auto 0;
  height: 15px;
  border: 1px solid;
  border-radius: 3px;
  font: 11px/13px ui-monospace, Menlo, Consolas, monospace;
  text-align: center;
  white-space: nowrap;
  background: var(--glass);
  pointer-events: none;
  user-select: none;
}
.signs .letter { font-weight: 700; }
.signs .floor { border-width: 0; line-height: 15px; background: rgb(10 12 30 / 0.65); }

/* The side panel */

.panel {
  position: fixed;
  inset: 0 auto 0 0;
  width: var(--side-panel);
  padding: 16px;
  display: flex;
  flex-direction: column;
  gap: 14px;
  overflow-y: auto;
  background: var(--glass);
  border-right: 1px solid var(--rule);
}

h1 { font: italic 500 21px/1.2 Georgia, "Times New Roman", serif; color: var(--gold); }

.strip { display: flex; gap: 2px; }
.strip > button {
  flex: 1;
  min-width: 0;
  padding-inline: 0;
  border: 0;
  color: inherit;
  background: rgb(170 180 255 / 0.1);
  box-shadow: none;
}
.strip > button:hover { background: rgb(170 180 255 / 0.22); }
.strip > button[aria-pressed="true"] { color: #1c1203; background: var(--gold); }

.clock { display: grid; gap: 8px; }
.clock .reading { display: flex; align-items: center; gap: 12px; line-height: 1.25; }
.clock strong { font-size: 36px; font-weight: 300; line-height: 1; }
.clock .reading button { margin-left: auto; }
.clock small { display: block; color: var(--faint); }

/* The figures */

.ledger { display: grid; gap: 12px; }
.ledger > * { padding-top: 12px; border-top: 1px solid var(--rule); }
:is(.ledger, .inspector) dt { color: var(--faint); font-weight: 400; }
:is(.ledger, .inspector) :is(dl, dd) { margin: 0; }

.lines { display: grid; gap: 1px 20px; }
.lines div { display: flex; justify-content: space-between; gap: 8px; }
.lines.paired { grid-template-columns: 1fr 1fr; }

.desks-open { --key: var(--gold); }
.desks-stranded { --key: var(--alarm); }
.desks-demolished { --key: #6f74b8; }
.bar { display: flex; height: 6px; margin-bottom: 8px; border-radius: 3px; overflow: hidden; background: #6f74b8; }
.bar span { background: var(--key); transition: width 0.3s; }
.lines [class^="desks-"] dt::before { content: "●"; margin-right: 6px; color: var(--key); }

.tiles { display: flex; justify-content: space-between; }
.tiles dd { font-size: 18px; }
.alarming dd { color: var(--alarm); }
.reach { display: none; }
.turnstiles { margin-bottom: 4px; color: var(--faint); }
.turnstiles strong { color: #eef0ff; font-weight: 600; }

/* The close-up. It stays in the room that frame.stet gives it, and its picture shrinks to fit. */

.lens {
  position: fixed;
  right: calc(100% - var(--lens-right));
  bottom: calc(100% - var(--lens-bottom));
  width: var(--lens-width);
  max-height: var(--lens-height);
  display: flex;
  flex-direction: column;
  justify-content: flex-end;
  margin: 0;
  overflow: hidden;
  border: 1px solid rgb(255 194 102 / 0.45);
  border-radius: 10px;
  background: var(--glass);
  box-shadow: 0 6px 30px rgb(0 0 10 / 0.6);
}
.lens canvas { flex: auto; width: 100%; height: clamp(100px, 20vh, min(230px, 0.9 * var(--lens-width))); min-height: 0; }
.lens figcaption { flex: none; display: flex; flex-wrap: wrap; align-items: center; gap: 4px 8px; min-height: 48px; margin: 0; padding: 6px 8px 6px 12px; }
.lens p { flex: 1 100px; color: #eef0ff; line-height: 1.3; }
.lens p span { display: block; color: var(--faint); }
.lens .strip { align-self: end; }
.lens .strip > button { flex: none; width: 32px; }

/* Drawing */

#stage { cursor: grab; }
#stage.drawing { cursor: crosshair; }

.toolbox { display: grid; gap: 8px; padding-top: 12px; border-top: 1px solid var(--rule); }
.tools { display: grid; grid-template-columns: repeat(3, 1fr); }
.tools > button { gap: 5px; height: 36px; }
.hint { min-height: 4.05em; color: var(--faint); line-height: 1.35; }
.strip > button.worded { flex: 2.2; }
.strip > button:disabled { opacity: 0.4; }
.commands { flex-wrap: wrap; }
.commands > button { flex-basis: 11%; }
.commands > button.worded { flex-basis: 27%; }

.blueprints { max-width: 300px; background: #141733; }
.blueprints [role="menuitem"] { height: auto; padding-block: 6px; white-space: normal; overflow-wrap: anywhere; text-align: start; }
.blueprints small { display: block; color: var(--faint); }

/* It follows the pointer, but stays in the strip between the panel and the cards on the right. */
.stage-note {
  --strip-gap: 8px;
  --strip-left: calc(var(--side-panel) + var(--strip-gap));
  --strip-right: calc(100vw - max(var(--lens-width), var(--inspector-width)) - var(--wide-margin) - var(--strip-gap));
  position: fixed;
  inset: 0 auto auto 0;
  max-width: calc(var(--strip-right) - var(--strip-left));
  translate:
    clamp(var(--strip-left), var(--x) + 16px, var(--strip-right) - 100%)
    clamp(4px, var(--y) - 130%, 100vh - 100% - 4px);
  padding: 4px 9px;
  border-radius: 6px;
  background: var(--glass);
  pointer-events: none;
}
.stage-note span { display: block; }

/* The selected bank. In a small window its card scrolls, and lies over the close-up. */

.inspector {
  position: fixed;
  z-index: 1;
  top: var(--wide-margin);
  right: var(--wide-margin);
  width: var(--inspector-width);
  max-height: calc(100% - 2 * var(--wide-margin));
  overflow-y: auto;
  overscroll-behavior: contain;
  padding: 10px 14px 14px;
  display: grid;
  gap: 8px;
  border: 1px solid var(--rule);
  border-radius: 10px;
  background: rgb(10 12 30 / 0.92);
}
.inspector header { display: flex; align-items: center; justify-content: space-between; }
.inspector h2 { font-size: 16px; }
.swatch { display: inline-block; width: 0.7em; height: 0.7em; margin-right: 0.5em; border-radius: 2px; }
.patterns { display: grid; grid-template-columns: repeat(3, 1fr); }
:is(.cars, .top) output { flex: 3; min-width: 0; align-self: center; text-align: center; white-space: nowrap; }
.caution { color: var(--alarm); }

/* There's always room for a second line of stops and two of warning, so the buttons never move. */
.facts { height: calc(6lh + 4px); overflow-y: auto; font-size: 13px; line-height: 17px; }
.facts :is(dt, p) { margin: 0; font-size: inherit; line-height: inherit; }
.facts dd { text-align: end; }

/* The chart and the report */

.chart { margin: 6px 0 0; }
.chart figcaption, .chart .hours { display: flex; justify-content: space-between; margin: 0; color: var(--faint); }
.chart b { color: #eef0ff; font-weight: 400; }
.chart svg { display: block; width: 100%; height: 44px; border-bottom: 1px solid var(--rule); }
.chart .hours { font-size: 10px; }
.chart .today { fill: var(--gold); opacity: 0.85; }
.chart .yesterday { fill: #6f74b8; opacity: 0.6; }

.dark { --background: #10132b; --card: #141733; --popover: #141733; --muted: #1b1f42; --border: #2a2e55; }
.report { width: min(680px, 94vw); max-width: none; }
:is(.report, .comparison) .hint { min-height: 0; }
.toasts { --toasts-inset: var(--wide-margin) var(--wide-margin) auto auto; }
.help { width: min(600px, 94vw); max-width: none; }
.help .shortcuts { font-size: 12px; }

/* Trials */

.comparison { width: min(1120px, 96vw); max-width: none; }
.status-line { min-height: 2.6em; }
.progress { display: grid; gap: 4px; font-weight: 400; overflow-wrap: anywhere; }
.progress progress { width: 100%; }
.standings b { font-weight: 500; overflow-wrap: anywhere; }
.standings .present { color: var(--gold); font-style: italic; }
.standings th :is(button, span) { height: auto; white-space: normal; text-align: end; }
.standings .row { --gap: 4px; flex-wrap: nowrap; grid-column: 1 / -1; }
/* This is frame.stet's narrow_window too. */
@media (width >= 760px) { .standings tr > :last-child { padding-left: 16px; } }
.standings .buttons::before { display: none; }
:is(.naming, .confirm, .worst-floors) :is(h2, p) { overflow-wrap: anywhere; }
.beaten { display: block; color: var(--alarm); overflow-wrap: anywhere; }
.trial-card { display: grid; gap: 6px; padding: 8px 12px; font-size: min(1em, var(--lens-width) / 13); }
.trial-card:not(:has(*)) { display: none; }
.color-switch { display: flex; align-items: center; gap: 8px; margin: 0; padding-inline: 12px 8px; font-weight: 400; }
.color-key { display: grid; gap: 3px; color: var(--faint); }
.color-key ol { display: flex; margin: 0; padding: 0; list-style: none; }
.color-key li { flex: 1; margin: 0; padding-right: 3px; border-top: 10px solid; color: #eef0ff; }
.color-key li:last-child::after { content: "+"; }
.gave-up::before {
  content: "";
  display: inline-block;
  width: 2.2em;
  height: 0.8em;
  margin-right: 6px;
  background: repeating-linear-gradient(-45deg, #fff 0 2px, #6f74b8 2px 6px);
}

/* A sheet's title takes the focus, so that it opens at the top. */
:is(.help, .report, .comparison) h2 { outline: none; }

/* In a short window, the panel closes up, so that the whole ledger shows down to 720 pixels. */

@media (height < 820px) {
  .panel { gap: 10px; padding-block: 10px; }
  .panel :is(h1, .hint) { margin-bottom: 0; }
  .panel .ledger { gap: 8px; }
  .panel .ledger > * { padding-top: 8px; }
}

/* On a phone, the panel splits into a bar above and a bar below, and the figures move to the report.
   The width is frame.stet's narrow_window, and frame.tests checks that they agree. */

@media (width < 760px) {
  .panel { display: contents; }
  .panel h1, .panel .ledger, .panel .hint, .clock small { display: none; }
  .clock, .toolbox { position: fixed; inset-inline: 0; padding: 8px; gap: 4px; background: var(--glass); }
  .clock { top: 0; height: var(--clock-row); align-content: center; grid-template-columns: auto 1fr; }
  .clock .reading { gap: 2px; }
  .clock .reading span { display: none; }
  .clock strong { font-size: 22px; }
  .reach { display: block; position: fixed; inset: var(--clock-row) 0 auto; margin: 0; padding: 0 8px; line-height: var(--reach-row); background: var(--glass); }
  .reach b { color: var(--gold); }
  .toolbox { bottom: 0; }
  .commands > button, .commands > button.worded { flex-basis: 0; }
  .color-switch { position: fixed; top: var(--clock-row); right: 0; height: var(--reach-row); min-height: 0; }
  .tools { grid-template-columns: repeat(6, 1fr); }
  .tools > button { flex-direction: column; gap: 0; height: var(--tool-row); font-size: 11px; }
  .lens { height: var(--lens-height); font-size: 11px; }
  .lens figcaption { gap: 2px; padding: 4px 6px; font-size: inherit; }
  .lens p { flex-basis: 100%; }
  .lens .strip, .lens .strip > button { flex: 1; }

  /* The note is just above the toolbox, and the colors' key leaves it room for two lines. */
  main { --note-bottom: calc(var(--bottom-bar) + 10px); }
  .stage-note { inset: auto auto var(--note-bottom) 8px; max-width: none; translate: none; }
  .trial-card { position: fixed; right: 4px; bottom: calc(var(--note-bottom) + 56px); width: min(140px, 33vw); padding: 6px; border-radius: 7px; background: var(--glass); pointer-events: none; }

  .inspector {
    top: calc(var(--top-bar) + var(--bar-gap));
    right: var(--narrow-margin);
    left: var(--narrow-margin);
    width: auto;
    max-height: calc(100% - var(--top-bar) - var(--bottom-bar) - 2 * var(--bar-gap));
    background: #0a0c1e;
  }

  /* On a phone held sideways, a card's buttons go beside its words, so that it opens with some in sight. */
  @media (width >= 560px) and (height < 480px) {
    .inspector { grid-template-columns: 1fr 1fr; gap: 4px 24px; padding-block: 4px; }
    .inspector .facts { grid-row: 2 / span 3; }
    .inspector > .strip { grid-column: 2; }
  }
}
