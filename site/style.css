@import "stet/look";

@palette { color: #27406b; gray: warm }

:root {
  --radius: 6px;
  --font-math: "Iowan Old Style", "Palatino Linotype", Palatino, Georgia, "Liberation Serif", serif;
  --font-heading: var(--font-math);

  --paper: light-dark(#faf7f0, #171614);
  --sheet: light-dark(#fffefb, #201f1c);
  --yes: light-dark(#17695c, #6fcdb9);
  --yes-tint: light-dark(#d9eee7, #1a3933);
  --no: light-dark(#a5412a, #f0a08a);
  --no-tint: light-dark(#f8e4dc, #40261f);
  --open: light-dark(#7d5600, #f2c75c);
  --open-tint: light-dark(#ffe9a3, #4a3a0e);
}

body { background: var(--paper) }
:root:has(:modal) { overflow: hidden }

main.flow { max-width: 84rem }
@media (width >= 62rem) { .shell > header { padding-inline: max(2.5rem, (100% - 79rem) / 2) } }
h1 { font-size: 2rem; font-weight: 500; letter-spacing: -0.01em; overflow-wrap: anywhere }
.sheet h2 { margin: 0 }
h2 { font: 500 1.4rem/1.2 var(--font-math); letter-spacing: 0; overflow-wrap: anywhere }
h1 .badge { font-family: var(--font-sans); letter-spacing: 0; vertical-align: middle }
h2 small { color: var(--muted-foreground); font: 0.875rem var(--font-sans) }
.brand { font-family: var(--font-math); font-size: 1.15rem }
.math { font-family: var(--font-math); font-size: 1.1rem; overflow-wrap: anywhere }

a.math { color: inherit; text-decoration-color: var(--border) }
a.math:hover { text-decoration-color: currentColor }

.sheet.stack, .sheet > .stack { --gap: 0.75rem }
.sheet {
  padding: 1.25rem;
  border: 1px solid var(--border);
  border-radius: calc(var(--radius) * 1.5);
  background: var(--sheet);
}

/* Whatever stands for a yes, a no or an unknown takes its two colors from one of these. */
.yes { --tone: var(--yes); --tint: var(--yes-tint) }
.no { --tone: var(--no); --tint: var(--no-tint) }
.unknown { --tone: var(--open); --tint: var(--open-tint) }

.mark {
  display: inline-grid;
  flex: none;
  place-items: center;
  width: 1.625rem;
  height: 1.625rem;
  border-radius: 5px;
  background: var(--tint);
  color: var(--tone);
  font: 700 0.875rem var(--font-sans);
}
.mark.solid { background: var(--tone); color: var(--sheet) }
.mark svg { width: 0.9em; height: 0.9em; stroke-width: 3 }

.legend { display: flex; flex-wrap: wrap; gap: 0.4rem 1rem; margin: 0; padding: 0; list-style: none }
.legend li { display: flex; align-items: center; gap: 0.4rem; margin: 0; color: var(--muted-foreground); font-size: 0.8125rem }
.legend .mark { width: 1.25rem; height: 1.25rem; font-size: 0.75rem }

.tools { justify-content: space-between }
.tools > :last-child { flex: 0 1 14rem; width: auto }

/* A chart is a table of marks, whose columns' names stand on end. */
.chart { --row-background: var(--sheet); max-height: calc(100dvh - 6rem); margin: 0; padding: 0; border: 1px solid var(--border); border-radius: calc(var(--radius) * 1.5); background: var(--sheet) }
.chart :is(th, td) { height: auto; padding: 0.2rem 0.15rem; border-color: transparent; background: var(--sheet); text-align: center }
.chart :is(th, td):first-child { max-width: 14rem; padding-inline: 1rem 0.75rem; overflow: hidden; text-align: start; text-overflow: ellipsis }
.chart :is(th, td):last-child { padding-inline-end: 0.75rem }
.chart tbody tr:last-child > * { padding-bottom: 0.75rem }
.chart thead th { padding-block: 0.75rem 0.4rem; vertical-align: bottom }
.chart thead th:not(:first-child) > * { display: inline-block; max-height: 9rem; overflow: hidden; text-overflow: ellipsis; writing-mode: vertical-rl; rotate: 180deg; font: 1rem var(--font-math); color: var(--foreground) }
.chart .cell { display: inline-grid; min-height: 0; padding: 0; text-decoration: none; border-radius: 5px; vertical-align: middle }
.chart .cell:hover { outline: 2px solid var(--muted-foreground); outline-offset: 1px }
.chart .cell[aria-current] { outline: 2px solid var(--foreground); outline-offset: 1px }

.beside { display: grid; grid-template-columns: minmax(0, 1fr) 24rem; gap: 1.5rem; align-items: start }
.beside.wider { grid-template-columns: minmax(0, 1fr) 28rem }
.panel { position: sticky; top: 4.5rem; max-height: calc(100dvh - 5.5rem); overflow-y: auto }
.panel .lower { display: none; position: absolute; inset: 0.75rem 0.5rem auto auto }
.verdict { display: flex; gap: 0.6rem; align-items: start }
.meaning { font-size: 0.8125rem; overflow-wrap: anywhere }

@media (width < 62rem) {
  .beside { display: flex; flex-direction: column; align-items: stretch }
  .panel { position: static; max-height: none }
  .panel.raised { position: sticky; z-index: 5; top: auto; bottom: 4rem; max-height: 48dvh; box-shadow: 0 -4px 24px #0003 }
  .panel.raised .lower { display: inline-flex }
  .panel.raised .verdict { padding-inline-end: 1.5rem }
}

dialog.refusal { width: min(46rem, 100% - 2rem); max-width: none }

/* These are drawn inside the top bar, whose text doesn't wrap. */
dialog:has(> .merge, > .redundant) { display: flex; flex-direction: column; width: min(50rem, 100% - 1rem); max-width: none; max-height: calc(100dvh - 1rem); margin-top: 0.5rem; white-space: normal }
dialog:has(> .redundant) { width: min(36rem, 100% - 1rem); margin-block: auto }

/* Toasts go on the left, so that they never cover the panel's buttons. */
.toasts { --toasts-inset: auto auto 1rem 1rem }
@media (width < 62rem) { .toasts { --toasts-inset: 3.75rem auto auto 1rem } }

.standing { flex: none; padding: 0.15rem 0.6rem; border-radius: 1rem; background: var(--tint); color: var(--tone); font-size: 0.8125rem; font-weight: 600 }
.questions > li > div { min-width: 0 }
.questions > li { flex-wrap: nowrap }
.picker { --gap: 0.35rem }
.columns.top { align-items: start }
.links { display: flex; flex-wrap: wrap; gap: 0.4rem 1.5rem; margin: 0; padding: 0; list-style: none }
.links li { margin: 0 }
.plain-table :is(table, tr, th, td) { --row-background: var(--sheet); background: var(--sheet) }

figure.sheet { padding: 0.5rem 0.5rem 0.75rem }
figure.sheet figcaption { margin: 0; padding-inline: 0.75rem; color: var(--muted-foreground); font-size: 0.8125rem }

@media (width < 62rem) {
  .brand { max-width: 11rem; font-size: 0.95rem; line-height: 1.1 }

  /* This leaves room under a small map for its buttons. */
  figure.sheet svg[role=img] { margin-bottom: 2.5rem }
}

/* A tablet has its nav at the top, with no room for the icons. */
@media (48rem < width < 62rem) {
  .shell > header nav svg { display: none }
  .panel.raised { bottom: 0.75rem }
}
