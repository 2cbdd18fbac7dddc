.outlook { display: grid; width: 7.5rem }

@media (width < 48rem) {
  .request { flex-wrap: wrap }
  .request > :first-child { flex-basis: 100% }
}
