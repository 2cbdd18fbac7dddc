.outlook { display: grid; width: 7.5rem }
.range > input { align-self: start; margin-top: .2rem }
.range:has(.own) > div { padding-inline-start: 1.75rem }
.range .about, .range .own { margin: 0; color: var(--muted-foreground); overflow-wrap: anywhere }
.range blockquote { margin-block: .3rem }

@media (width < 48rem) {
  .request, .range { flex-wrap: wrap }
  .request > :first-child { flex-basis: 100% }
  .range > div { flex-basis: calc(100% - 2rem) }
  .range > .change { margin-inline-start: auto }
}
