.waiting-title { display: block; margin-block: .25rem; color: var(--muted-foreground); font-weight: 600 }
.waiting { container-type: inline-size; display: grid; gap: .5rem; width: 100%; margin: 0; padding: 0; list-style: none }
li { display: grid; grid-template-columns: 10rem minmax(0, 1fr) auto; align-items: baseline; column-gap: .75rem; margin: 0; padding-left: .75rem; border-left: 2px solid var(--primary-text) }
.starts { font-size: .85rem }
.what { display: grid; justify-items: start; gap: .1rem; overflow-wrap: anywhere }
.words { font-family: var(--font-heading) }

@container (max-width: 36rem) {
  li { grid-template-columns: minmax(0, 1fr) auto }
  .what { grid-area: 2 / 1 / auto / -1 }
}
