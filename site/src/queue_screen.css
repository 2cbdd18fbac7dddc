.outlook { display: grid; width: 7.5rem }
.range .about { margin: 0; color: var(--muted-foreground); overflow-wrap: anywhere }
.range blockquote { margin-block: .3rem }

@media (width < 48rem) {
  .request { flex-wrap: wrap }
  .request > :first-child { flex-basis: 100% }
}
