@import "stet/look";

@palette { color: #27406b; gray: warm }

:root {
  --radius: 6px;
  --font-math: "Iowan Old Style", "Palatino Linotype", Palatino, Georgia, "Liberation Serif", serif;
  --font-heading: var(--font-math);

  --paper: light-dark(#faf7f0, #171614);
  --sheet: light-dark(#fffefb, #201f1c);
  --yes: light-dark(#17695c, #6fcdb9);
  --yes-tint: light-dark(#d9eee7, #1a3933);
  --no: light-dark(#a5412a, #f0a08a);
  --no-tint: light-dark(#f8e4dc, #40261f);
  --open: light-dark(#7d5600, #f2c75c);
  --open-tint: light-dark(#ffe9a3, #4a3a0e);
}

body { background: var(--paper) }
:root:has(:modal) { overflow: hidden }

main.flow { max-width: 84rem }
h1 { font-size: 2rem; font-weight: 500; overflow-wrap: anywhere }
h2 { font-size: 1.35rem; font-weight: 500; overflow-wrap: anywhere }
.brand { font-family: var(--font-math); font-size: 1.15rem }
.math { font-family: var(--font-math); font-size: 1.1rem; overflow-wrap: anywhere }

.sheet {
  padding: 1.25rem;
  border: 1px solid var(--border);
  border-radius: calc(var(--radius) * 1.5);
  background: var(--sheet);
}

/* Whatever stands for a yes, a no or an unknown takes its two colors from one of these. */
.yes { --tone: var(--yes); --tint: var(--yes-tint) }
.no { --tone: var(--no); --tint: var(--no-tint) }
.unknown { --tone: var(--open); --tint: var(--open-tint) }

.mark {
  display: inline-grid;
  flex: none;
  place-items: center;
  width: 1.625rem;
  height: 1.625rem;
  border-radius: 5px;
  background: var(--tint);
  color: var(--tone);
  font: 700 0.875rem var(--font-sans);
}
.mark.solid { background: var(--tone); color: var(--sheet) }
.mark svg { width: 0.9em; height: 0.9em; stroke-width: 3 }

.legend { display: flex; flex-wrap: wrap; gap: 0.4rem 1rem; margin: 0; padding: 0; list-style: none }
.legend li { display: flex; align-items: center; gap: 0.4rem; margin: 0; color: var(--muted-foreground); font-size: 0.8125rem }
.legend .mark { width: 1.25rem; height: 1.25rem; font-size: 0.75rem }
