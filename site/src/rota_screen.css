.scale { padding: .6rem 0 .2rem 32rem }
.day { display: grid; grid-template-columns: 10rem 1fr; border-top: 1px solid var(--border) }
.day hgroup { padding: .6rem 1rem; align-content: start }
.day h2 { font-size: 1rem }
.day hgroup p { font-size: .8rem }
.day ul { display: grid; margin: 0; padding: 0; list-style: none }
.day li { display: grid; grid-template-columns: 22rem 1fr; margin: 0 }
.duty { display: flex; align-items: center; min-height: 2.25rem; padding-right: .5rem }
.duty p { margin: 0 auto 0 0; overflow-wrap: anywhere }
.duty span { white-space: nowrap }

@media (max-width: 56rem) {
  .scale { padding-inline: 1rem }
  .day, .day li { grid-template-columns: 1fr }
  .day ul { padding: 0 1rem 1rem }
}
