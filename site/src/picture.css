/* A picture is shown whole, on a mount, since cropping would change the work. */
.mount {
  position: relative;
  display: grid;
  place-content: center;
  justify-items: center;
  gap: .5rem;
  aspect-ratio: 4 / 3;
  border-radius: var(--radius);
  background: var(--muted);
  color: var(--muted-foreground);
}
.mount :global(svg) { width: 2.5rem; height: 2.5rem; stroke-width: 1 }
.mount img {
  position: absolute;
  inset: 7%;
  width: 86%;
  height: 86%;
  object-fit: contain;
  filter: drop-shadow(0 2px 4px #0004);
}
