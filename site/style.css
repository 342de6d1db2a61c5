@import "stet/look";

@palette { color: #b5452f; gray: warm }

:root {
  --font-heading: "Iowan Old Style", "Palatino Linotype", Palatino, Georgia, serif;
  --gold: #ffd166;
  --chalk: #fff8e8;
}

html, body { background: light-dark(#f3ebdd, #191614) }

main {
  display: grid;
  grid-template-columns: repeat(2, minmax(0, 1fr));
  gap: 12px 16px;
  max-width: 1680px;
  margin-inline: auto;
  padding: 12px 20px;
}

.masthead, .masthead hgroup { display: flex; flex-wrap: wrap; gap: 6px 16px }
.masthead { grid-column: 1 / -1; align-items: center; justify-content: space-between }
.masthead hgroup { align-items: baseline }
.masthead h1 { font-size: 1.65rem; font-style: italic }
.masthead p { color: var(--muted-foreground) }

.kept { display: grid; grid-template-columns: 1fr auto }

.panel {
  display: flex;
  flex-direction: column;
  overflow: hidden;
  border-radius: 14px;
  background: light-dark(#fffcf6, #26211e);
  box-shadow: 0 1px 3px #3b261326;
}

.panel > header { display: flex; align-items: center; gap: 10px; min-height: 44px; padding: 4px 8px 4px 16px }
.panel h2 { margin: 0; font-family: var(--font-heading); font-size: 1.2rem; white-space: nowrap }
.panel > header > p { flex: 1; margin: 2px 0 0; color: var(--muted-foreground); font-size: 0.8125rem }

/* A surface holds canvases, with their captions on top. */
.surface { position: relative; display: grid; user-select: none }
.surface canvas { grid-area: 1 / 1; width: 100%; height: auto }

.pad { cursor: crosshair; touch-action: none; outline-offset: -3px }
.moving .pad { cursor: move }

/* A finger on the table draws, so it leaves 40 pixels above or below it for a swipe that scrolls. */
.cutting .pad { align-self: center; width: min(100%, (100svh - 82px) * 800 / 560) }

.handle { position: absolute; display: grid; place-items: center; width: 22px; height: 22px; translate: -50% -50%; border-radius: 50%; background: var(--chalk); color: #1f2433; box-shadow: 0 0 0 1.5px #1f2433; pointer-events: none }
.handle.idle { opacity: 0 }
.handle svg { width: 14px; height: 14px }

/* The keyboard's pen shows only while the keyboard is in use. */
.pen, .pen-keys { display: none; position: absolute; pointer-events: none }
.pad:focus-visible > :is(.pen, .pen-keys) { display: block }
.pen { z-index: 1; width: 14px; height: 14px; translate: -50% -50%; border: 3px solid var(--chalk); border-radius: 50%; box-shadow: 0 0 0 2px #1f2433 }
.pen-keys { inset: 0 0 auto; padding: 1px 8px; background: #1f2433c0; color: var(--chalk); font-size: 0.75rem; text-align: center }

.stage canvas { cursor: grab; touch-action: pan-y; outline-offset: -3px }
.stage canvas:active { cursor: grabbing }
.stage .switch { font-size: 0.8125rem; white-space: nowrap }

.stage .surface {
  flex: 1;
  background: linear-gradient(#0000 72%, #5a301a1c 80%, #5a301a08), radial-gradient(circle at 42% 35%, #fffbe866, #0000 75%) #f5d9ae;
  color: #6b4a2b;
  transition: background-color 1s;
}

.stage .surface.night { background-color: #222a52; color: var(--chalk) }
.stage .surface.hot { background-color: #f3ab84 }

.invitation, .snore { position: absolute; font-family: var(--font-heading); font-style: italic; pointer-events: none }
.invitation { inset: 0; display: grid; place-content: center; padding: 15%; font-size: 1.35rem; text-align: center }
.pad .invitation { color: var(--chalk) }
.snore { inset: 8% auto auto 9%; font-size: 2.6rem; letter-spacing: 0.15em }

.cutting footer { display: flex; flex-wrap: wrap; align-items: center; gap: 0 6px; min-height: 32px; padding-inline: 16px 8px }

.legend { display: flex; gap: 12px; margin: 0; padding: 6px 0; list-style: none; color: var(--muted-foreground); font-size: 0.75rem }
.legend li { display: flex; align-items: center; gap: 5px; margin: 0 }
.legend li::before { content: ""; box-sizing: border-box; width: 12px; height: 12px; border-radius: 50% }
.legend .middle-line::before { background: linear-gradient(#93a3bd 40%, #1f2433 0 60%, #93a3bd 0) }
.legend .seam::before { content: "×"; background: #93a3bd; color: #a3202b; font-weight: bold; line-height: 12px; text-align: center }
.legend .chest::before { background: #24493f; outline: 1px dashed var(--gold); outline-offset: -3px }
.legend .breath::before { border: 2px solid #24493f; background: var(--gold) }

.size { margin: 0 0 0 auto; font-size: 0.8125rem; font-variant-numeric: tabular-nums; white-space: nowrap }
.alterations { display: flex }
.alterations span { display: none }

.chips { display: flex; flex-wrap: wrap; gap: 5px; margin: 0; padding: 0 16px 10px; list-style: none }
.chips li { margin: 0 }
.chips button { gap: 5px; padding-inline: 6px 10px; border-radius: 99px }
.chips button::before { content: ""; width: 16px; height: 16px; border-radius: 50%; background: var(--cloth); box-shadow: inset 0 0 0 1px #8885 }
.chips button[aria-pressed="true"] { background: var(--foreground); color: var(--background) }
.chips svg { color: #d9533c; fill: currentColor }
.chips em { opacity: 0.75; font-weight: normal }

.editor { display: grid; gap: 8px; padding: 10px 16px; border-top: 1px dashed var(--border) }
.editor .row { --gap: 8px }
.editor input:not([role="switch"]) { width: 7.5rem; min-height: 30px; padding-block: 0 }
.editor .switch { padding-block: 5px; font-size: 0.8125rem }
.facts { color: var(--muted-foreground); font-size: 0.8125rem }

.cloths { display: flex; gap: 5px; margin-inline: 4px }
.cloths button { width: 25px; height: 25px; min-height: 0; border-radius: 7px; background: var(--cloth); box-shadow: inset 0 0 0 1px #8885 }
.cloths button[aria-pressed="true"] { box-shadow: 0 0 0 1.5px var(--background), 0 0 0 3.5px var(--foreground) }

.cloth-slate { --cloth: #93a3bd }
.cloth-rose { --cloth: radial-gradient(#fff1e2 25%, #e8929b 32%) 0 0 / 7px 7px }
.cloth-mustard { --cloth: repeating-linear-gradient(90deg, #f0b53e 0 3px, #bd8121 0 4px) }
.cloth-teal { --cloth: repeating-linear-gradient(#3f9aa3 0 5px, #cfe9e0 0 6px) }
.cloth-gingham { --cloth: conic-gradient(#cc3b36 25%, #e5978d 0 50%, #fff3e4 0 75%, #e5978d 0) 0 0 / 8px 8px }
.cloth-moss { --cloth: #8fae5d }
.cloth-linen { --cloth: #f1e3c9 }
.cloth-jet { --cloth: radial-gradient(circle at 35% 30%, #999, #1c1820 40%) }

.rhythm .surface {
  flex: 1;
  min-height: 130px;
  border-block: 1px dashed var(--border);
  background: linear-gradient(90deg, #0000 calc(100% - 1px), #a0855f2b 0) 0 0 / calc(100% / 12) 100%, light-dark(#fbf3e3, #1f1b18);
}

.rhythm svg { position: absolute; width: 100%; height: 100%; fill: none; stroke: #d9533c; stroke-linecap: round; stroke-linejoin: round }
.rhythm svg * { vector-effect: non-scaling-stroke }
.rhythm .wave { stroke-width: 3.5 }
.rhythm .echo { stroke-width: 2; stroke-dasharray: 5 7; opacity: 0.55 }
.rhythm .marker { stroke: #eda921; stroke-width: 15 }
.rhythm footer { padding: 10px 16px }

.axis { position: absolute; color: var(--muted-foreground); font-size: 0.7rem; line-height: 1.1; pointer-events: none }
.axis.in { inset: 0 auto auto 5px }
.axis.out { inset: auto auto 0 5px }
.axis.time { inset: auto 5px 0 auto }

/* A narrow panel's hint gets a line of its own. */
@media (width < 600px), (900px <= width < 1200px) {
  .panel > header { flex-wrap: wrap; row-gap: 0; padding-block: 8px }
  .panel h2 { flex: 1; line-height: 30px }
  .panel > header > p { order: 1; flex-basis: 100% }
  .editor .cloths { order: 1; flex-basis: 100% }
  .cloths button { width: 31px; height: 31px }

  /* The buttons get a row too, with room for a finger and for the names that it can't hover for. */
  .cutting footer { padding-inline: 8px }
  .legend { gap: 7px }
  .legend li { gap: 3px }
  .size { font-size: 0.75rem }
  .alterations { order: -1; flex-basis: 100%; padding-top: 4px }
  .alterations button { flex: auto; flex-direction: column; gap: 2px; width: auto; min-width: 44px; height: 44px; padding: 0; font-size: 0.6875rem }
  .alterations span { display: block }
}

@media (width < 900px) {
  main { grid-template-columns: minmax(0, 1fr); padding-inline: 10px }
}
