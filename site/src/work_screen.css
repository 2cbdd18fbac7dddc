.columns { --gap: 2rem }

.reckoning li { display: grid; grid-template-columns: 13rem 6.5rem 1fr 6.5rem; align-items: center }

@media (width < 64rem) {
  .reckoning li { grid-template-columns: 5.5rem 1fr 5.5rem }
  .reckoning li > :first-child { grid-column: 1 / -1 }
}
