@import "stet/look";

@palette { color: #17707a; gray: warm }

:root {
  --font-heading: "Iowan Old Style", "Palatino Linotype", Palatino, Georgia, serif;
  --desk: light-dark(#ebe4d6, #211f1c);
  --paper: #fffcf4;
  --guess: #1d8f9c;
}

html, body { background: var(--desk) }

.studio {
  display: grid;
  grid-template: "top top top" auto "tools sheet notes" minmax(0, 1fr) / auto minmax(0, 1fr) 16rem;
  gap: 0.75rem 1rem;
  height: 100dvh;
  padding: 0.75rem 1rem 1rem;
}

.studio > header { grid-area: top; display: flex; flex-wrap: wrap; align-items: center; gap: 0.25rem 2rem }
.studio > main { grid-area: sheet; display: grid; grid-template: minmax(0, 1fr) auto / minmax(0, 1fr); gap: 0.75rem }

.actions { display: flex; margin-inline-start: auto }
.toasts { --toasts-inset: auto 1rem 5rem auto }
.help h2 { outline: none }
.help li + li { margin-top: 0.5rem }

h1 { margin: 0; font-size: 1.5rem; font-weight: 600 }
h1 em { color: var(--primary-text); font-weight: 400 }

/* The sheet */

.easel { margin: 0; padding: 0.75rem; background: light-dark(#ded5c3, #161513); border-radius: 0.875rem; overflow: hidden }

/* Zoomable measures and moves the box round the sheet, so that has to have the sheet's shape in any frame. */
.easel { container-type: size }
.easel .zoomable-fit { width: min(100cqw, 100cqh * 3 / 2); margin-inline: auto }

#paper { background: var(--paper); cursor: crosshair; touch-action: none; user-select: none }

.mark {
  fill: currentColor;
  stroke: currentColor;
  stroke-linecap: round;
  stroke-linejoin: round;
}

#paper * { pointer-events: none }

.invitation { font: italic 280px var(--font-heading); text-anchor: middle; fill: #17707a }

.guesses .mark { fill: var(--guess); stroke: var(--guess); opacity: 0.5; transition: opacity 120ms }
.guesses .mark.swept { fill: currentColor; stroke: currentColor; opacity: 0.85 }

.brush, .cue { fill: none; stroke: var(--guess); stroke-linecap: round; stroke-linejoin: round; opacity: 0.18 }
.cue { stroke-width: 200; opacity: 0.08 }

@media (prefers-reduced-motion: no-preference) {
  .guesses .mark { animation: appear 220ms backwards }
  .cue { stroke-dasharray: 8 200; opacity: 0.22; animation: sweep-along 2.6s ease-in-out infinite }
}

@keyframes sweep-along { from { stroke-dashoffset: 8 } to { stroke-dashoffset: -110 } }
@keyframes appear { from { opacity: 0 } }

.rubbed .mark { fill: var(--paper); stroke: var(--paper); stroke-width: 60; opacity: 0.85 }

#paper[data-tool="eraser"] { cursor: cell }
#paper[data-tool="hand"] { cursor: grab }

/* The tools, and the line under the sheet */

.toolbar, .prompt {
  display: flex;
  background: var(--card);
  border-radius: 0.875rem;
  box-shadow: 0 1px 3px #0002;
}

.toolbar { grid-area: tools; flex-direction: column; align-self: start; max-height: 100%; overflow-y: auto }
.toolbar > div { display: flex; flex-direction: inherit; gap: 2px; padding: 0.4rem }
.toolbar > div + div { border-top: 1px solid var(--border) }
.toolbar [aria-pressed="true"] { background: color-mix(in srgb, var(--guess) 18%, transparent); box-shadow: inset 0 0 0 1.5px var(--guess) }

.sizes { touch-action: manipulation }
.sizes span { align-self: center; font-size: 0.75rem; font-variant-numeric: tabular-nums; text-align: center; width: 2rem }

.nib { width: 1.25rem; fill: none; stroke: currentColor; stroke-linecap: round }
.swatch { width: 1.15rem; height: 1.15rem; border-radius: 50%; box-shadow: 0 0 0 1.5px var(--paper) }

/* The buttons give up some height, so that all fifteen fit beside the sheet. */

@media (width > 60rem) {
  .toolbar button { min-height: 0; height: clamp(1.5rem, (100dvh - 12.75rem) / 15, 2rem) }
}

@media (width > 60rem) and (pointer: coarse) {
  .toolbar button { height: clamp(2rem, (100dvh - 13.5rem) / 15, 2.75rem) }
}

/* Where they still don't fit, a scrollbar has its room from the start, so that it never moves the sheet. */

@media (width > 60rem) and ((height < 35.5rem) or ((pointer: coarse) and (height < 43.5rem))) {
  .toolbar { overflow-y: scroll }
}

/* Its height is fixed, so that the sheet never moves under the pen. */
.prompt { height: 3.25rem; outline: none; align-items: center; gap: 0.5rem; padding: 0.5rem 0.5rem 0.5rem 1rem }
.prompt p { flex: 1; margin: 0; font-size: 1rem; line-height: 1.2 }
.prompt .ready { color: var(--primary-text); border-color: currentColor }

/* Where the advice and three buttons don't fit side by side, the buttons go underneath. */

@media (max-width: 76rem) {
  .prompt { height: 5.75rem; flex-wrap: wrap; justify-content: end; align-content: space-between; row-gap: 0 }
  .prompt p { flex-basis: 100% }
}

/* The notes */

.studio > aside { grid-area: notes; display: flex; flex-direction: column; gap: 0.75rem; overflow-y: auto; padding: 2px; margin: -2px }
aside section { padding: 1rem; background: var(--card); border-radius: 0.875rem; box-shadow: 0 1px 3px #0002 }
aside h2 { margin: 0 0 0.5rem; font: italic 1.2rem var(--font-heading) }
aside p { margin: 0; color: var(--muted-foreground) }
aside dl { display: grid; grid-template-columns: 1fr; gap: 0.35rem; margin: 0.75rem 0 0 }
aside dl > div { display: flex; align-items: baseline; justify-content: space-between; gap: 0.5rem }
aside dd { margin: 0; font-weight: 600; font-variant-numeric: tabular-nums; text-align: end }

aside .fingers { padding-block: 0.75rem }

.savings strong { font: 600 2.75rem/1 var(--font-heading); color: var(--primary-text) }
.savings label { margin-top: 1rem }
.share { height: 0.5rem; margin-top: 0.6rem; border-radius: 1rem; background: var(--border); overflow: hidden }
.share div { height: 100%; background: var(--guess); transition: width 400ms }
.shows-share .ink .guessed { fill: #d6338a; stroke: #d6338a }

.noticed svg { width: 100%; height: 6rem; background: var(--paper); border: 1px solid var(--border); border-radius: 0.5rem }
.noticed ul { margin: 0.5rem 0 0; padding-inline-start: 1.1rem; color: var(--muted-foreground) }

/* On a narrow screen, the tools go above the sheet and the notes below it. */

@media (max-width: 60rem) {
  .studio {
    grid-template: "top" "tools" "sheet" minmax(21.75rem, min(100vw + 6.75rem, 100dvh - 11.25rem)) "notes" / minmax(0, 1fr);
    gap: 0.5rem;
    height: auto;
    padding: 0.5rem;
  }

  .studio > header { gap: 0 0.5rem; padding-inline: 0.25rem }
  .studio > main { gap: 0.5rem }
  .studio > aside { flex-flow: row wrap; gap: 0.5rem }
  aside section { flex: 1 1 16rem }
  aside .fingers { flex-basis: 100% }
  h1 { margin-inline-end: 1rem }

  .toolbar { flex-flow: row wrap; justify-content: space-evenly; padding: 0.15rem }
  .toolbar > div { padding: 0.15rem }
  .toolbar > div + div { border: 0 }
  .easel { padding: 0.25rem }

  .prompt { column-gap: 0.25rem; padding-inline-start: 0.75rem }
  .prompt p { font-size: 0.85rem }
  .prompt kbd { display: none }
}

/* On a phone, the toolbar is two rows of eight. */

@media (max-width: 32rem) {
  .toolbar { display: grid; grid-template-columns: repeat(8, minmax(0, 1fr)) }
  .toolbar > div { grid-column: span 3 }
  .toolbar > div:first-child { grid-column: span 2 }
  .toolbar > div:last-child { grid-column: span 5 }
  .toolbar > div > * { flex: 1; min-width: 0 }
}
