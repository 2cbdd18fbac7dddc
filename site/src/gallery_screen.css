.welcome {
  display: flex;
  flex-wrap: wrap;
  align-items: end;
  justify-content: space-between;
  gap: 1.5rem 3rem;
  padding-block: 1.5rem 2rem;
  border-bottom: 1px solid var(--border);
}
.welcome h1 { font-size: clamp(2rem, 5vw, 3.25rem); font-weight: 400; line-height: 1.1 }
.welcome p {
  max-width: 40rem;
  margin: 1rem 0 0;
  font-size: 1.05rem;
  color: var(--muted-foreground);
}
.welcome dd { font-size: 2.75rem; color: var(--primary-text) }

.filters input[type=search] { flex: 1 1 12rem; max-width: 22rem }
.filters select { width: auto }

.wall {
  display: grid;
  grid-template-columns: repeat(auto-fill, minmax(min(14rem, 40vw), 1fr));
  gap: 2rem 1.25rem;
  padding: 0;
  list-style: none;
}
.wall li { margin: 0 }
.wall a {
  display: grid;
  gap: .1rem;
  color: inherit;
  text-decoration: none;
  overflow-wrap: anywhere;
}
.wall a:hover h2 { text-decoration: underline }
.wall h2 { margin: .6rem 0 0; font: 600 1.2rem/1.25 var(--font-heading) }
.wall .badge { justify-self: start; margin-top: .3rem }

.back { display: flex; align-items: center; gap: .4rem; text-decoration: none }
.exhibit {
  display: grid;
  grid-template-columns: repeat(auto-fit, minmax(min(22rem, 100%), 1fr));
  gap: 2.5rem;
  align-items: start;
}
.exhibit h1 { font-size: 2.25rem; font-weight: 400; line-height: 1.15 }
