.card { outline: none }
.news { outline: none; scroll-margin-top: 16rem }
.news:not(:has(p)) { position: absolute }
.news p { max-width: none }
.desk { display: grid; grid-template-columns: minmax(0, 1fr) minmax(0, 1.1fr); align-items: start; gap: 1.25rem }
.answers { row-gap: 0.4rem }
.patience { flex-basis: 100% }

@media (width < 62rem) {
  .desk { grid-template-columns: minmax(0, 1fr) }
}
