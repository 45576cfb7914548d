li { display: grid; grid-template-columns: var(--board-columns); margin: 0; border-top: 1px solid var(--border) }
li.flagged { box-shadow: inset 4px 0 var(--stale) }
.promotion, .outlook { display: grid; align-content: center; justify-items: start; gap: .1rem; padding: .7rem 1.25rem }
.outlook { padding-right: 0 }
.slot-name { color: var(--primary-text); font-size: .8rem; font-weight: 600; text-decoration: none }
.slot-name:hover { text-decoration: underline }
.byline { display: flex; flex-wrap: wrap; align-items: center; gap: .25rem .75rem }
.choices { display: flex; align-items: center; justify-content: end; gap: .5rem; padding-right: 1rem }
.lined-up { grid-column: 1 / -1; padding: .25rem 1rem .8rem 1.25rem }

@media (max-width: 69rem) {
  li { grid-template-columns: 1fr auto; padding: .25rem 1.25rem }
  .promotion, li > :global(.track) { grid-column: 1 / -1 }
  .promotion, .outlook { padding-inline: 0 }
  .choices { padding: 0 }
  .lined-up { padding-inline: 0 }
}

/* A phone has no room for three buttons beside the outlook. */
@media (max-width: 36rem) {
  li { grid-template-columns: minmax(0, 1fr) }
  .outlook:empty { display: none }
  .choices { justify-content: start; flex-wrap: wrap; padding-bottom: .7rem }
}
