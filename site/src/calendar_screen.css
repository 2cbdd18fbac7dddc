.stats { grid-template-columns: repeat(3, 1fr) }
.stats a { font: 2.5rem/1.2 var(--font-heading); color: inherit; text-decoration: none }
.stats a:hover { text-decoration: underline }

.chart {
  display: grid;
  grid-auto-flow: column;
  grid-auto-columns: minmax(2.6rem, 1fr);
  overflow-x: auto;
}
.chart button {
  display: flex;
  flex-direction: column;
  align-items: center;
  justify-content: end;
  gap: 0;
  height: 12rem;
  padding: .3rem 0;
  border-radius: var(--radius);
}
.chart button:hover, .chart button[aria-pressed=true] { background: var(--muted) }
.chart i { width: 62% }
.chart small {
  align-self: stretch;
  padding-top: .3rem;
  border-top: 1px solid var(--border);
  text-align: center;
  color: var(--muted-foreground);
}
.chart [aria-pressed=true] small { color: var(--foreground); font-weight: 700 }

i { print-color-adjust: exact }
.exact { background: var(--protected) }
.at-the-latest {
  background: repeating-linear-gradient(135deg, var(--protected) 0 2px, color-mix(in srgb, var(--protected) 25%, transparent) 2px 5px);
}

.legend { display: flex; flex-wrap: wrap; gap: .3rem 1.5rem }
.legend i { display: inline-block; width: .75rem; height: .75rem; margin-inline-end: .4rem }
