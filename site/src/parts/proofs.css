.fact { color: var(--tone); font: 600 1.1rem var(--font-math); overflow-wrap: anywhere }

.chain { display: grid; margin: 0; padding: 0; list-style: none; counter-reset: line }
.chain li { position: relative; margin: 0; padding: 0 0 0.7rem 2.1rem; counter-increment: line }
.chain li:last-child { padding-bottom: 0 }
.chain small { display: block; color: var(--muted-foreground); overflow-wrap: anywhere }

/* Each line's number sits on a thread that runs down to the next. */
.chain li::before {
  content: counter(line);
  position: absolute;
  left: 0;
  display: grid;
  place-items: center;
  width: 1.4rem;
  height: 1.4rem;
  border: 1px solid var(--border);
  border-radius: 50%;
  color: var(--muted-foreground);
  font-size: 0.75rem;
}
.chain li:not(:last-child)::after { content: ""; position: absolute; inset: 1.4rem auto 0 0.7rem; border-left: 1px solid var(--border) }
.chain li:last-child::before { border-color: var(--foreground); background: var(--foreground); color: var(--sheet) }

.note { font-style: italic; quotes: none }
.statement { display: inline-block; color: var(--foreground); text-decoration: none }
.statement[href]:hover { text-decoration: underline }

.clash { display: grid; grid-template-columns: repeat(auto-fit, minmax(min(15rem, 100%), 1fr)); gap: 1rem 1.5rem }
.clash h3 { margin-bottom: 0.6rem; font: italic 1rem var(--font-math); letter-spacing: 0; color: var(--muted-foreground) }
.chain .badge { margin-inline-start: 0.25rem }
