@import "stet/look";

@palette { color: #22577a; gray: warm }

:root {
  --font-letter: "Iowan Old Style", Charter, Georgia, "Liberation Serif", serif;
  --font-heading: var(--font-letter);
  --flag: light-dark(#a8431c, #f2a07b);
  --good: light-dark(#1f7052, #74cfab);
  --desk: light-dark(#f4efe6, #191715);
  --paper: light-dark(#fffefb, #25221f);
}

html, body { background: var(--desk) }
h2 { margin: 0; font-family: var(--font-letter) }

/* The look's plain buttons are nearly the color of the desk. */
button.small:not(.primary, .ghost) { background: var(--paper); box-shadow: 0 0 0 1px color-mix(in srgb, var(--foreground) 18%, transparent) }
button.small:not(.primary, .ghost, :disabled, [aria-disabled=true]):hover { box-shadow: 0 0 0 1px var(--primary-text) }

/* Each kind of phrase has a highlighter, and each band of firmness has an ink. */
[data-kind=request] { --kind: #3f8fe0 }
[data-kind=consequence] { --kind: #ee8434 }
[data-kind=deadline] { --kind: #2fae82 }
[data-kind=outburst] { --kind: #e8485a }
[data-kind=apology] { --kind: #a678e2 }
[data-kind=hedge] { --kind: #e2b616 }
[data-kind=statement] { --kind: #9a9288 }

[data-band=apologetic] { --band: light-dark(#7a5fa8, #bda6e6) }
[data-band=soft] { --band: light-dark(#3c73a3, #8dbbe3) }
[data-band=clear] { --band: light-dark(#237a5b, #74cfab) }
[data-band=firm] { --band: light-dark(#a35c0a, #ecb063) }
[data-band=furious] { --band: light-dark(#c02b3c, #f58d97) }

.app { max-width: 92rem; margin: 0 auto; padding: 1rem clamp(.75rem, 2vw, 2rem) 3rem }

.prose {
  font: 1.2rem/1.55 var(--font-letter);
  white-space: pre-wrap;
  overflow-wrap: anywhere;
}

.piece[data-kind] {
  background: color-mix(in srgb, var(--kind) 27%, transparent);
  border-radius: 2px;
}

.fact, .locked { text-decoration: underline double 1px var(--muted-foreground); text-underline-offset: .18em }

.score {
  display: inline-block;
  min-width: 1.75rem;
  padding: 0 .3rem;
  border-radius: 1rem;
  background: var(--band);
  color: var(--paper);
  font: 700 .72rem/1.2rem var(--font-sans);
  font-variant-numeric: tabular-nums;
  text-align: center;
}

.legend { display: flex; flex-wrap: wrap; gap: .25rem .8rem; margin: 0; padding: 0; list-style: none; font-size: .75rem; color: var(--muted-foreground) }
.legend li { margin: 0 }
.legend [data-kind]::before { content: ""; display: inline-block; width: .65rem; height: .65rem; margin-right: .3rem; border-radius: 2px; background: var(--kind); opacity: .7 }

.desk {
  display: grid;
  grid-template: "past writing tools" / minmax(15rem, 1fr) minmax(0, 2.1fr) minmax(17rem, 1.2fr);
  gap: 1.75rem;
  align-items: start;
}
.column { display: grid; grid-template-columns: minmax(0, 1fr); gap: 1.25rem; align-content: start }
.past { grid-area: past }
.writing { grid-area: writing }
.tools { grid-area: tools }

.panel { display: grid; gap: .6rem; font-size: .875rem }
.panel h2 { font-size: 1.15rem }
.panel p { margin: 0 }

@media (max-width: 70rem) {
  .desk { grid-template: "writing tools" auto "past tools" 1fr / minmax(0, 1.7fr) minmax(16rem, 1fr) }
}

@media (max-width: 46rem) {
  .app { padding-bottom: 6rem }
  .desk { grid-template: "writing" "tools" "past" / minmax(0, 1fr) }
}

.reminder-dialog, .invoice-list { max-width: calc(100vw - 1rem) }
.reminder-dialog { width: 42rem }
.invoice-list { width: 56rem }
.invoice-list td { overflow-wrap: anywhere }
