.chart { display: flex; gap: 2%; height: 7rem; margin: 1rem 0 2.25rem; padding: 0; border-bottom: 1px solid var(--border); list-style: none; font-size: .75rem }
.chart li { position: relative; display: flex; flex: 1; align-items: end; min-width: 0; margin: 0 }
.column { position: relative; width: 100%; border-radius: 3px 3px 0 0; background: var(--stale-light) }
.amount { position: absolute; bottom: 100%; left: 50%; translate: -50%; white-space: nowrap; font-weight: 600 }
.date { position: absolute; top: calc(100% + .3rem); width: 100%; color: var(--muted-foreground); text-align: center }
.chart.crowded { gap: .25% }
.crowded .date { white-space: nowrap }

.measure { display: flex; align-items: center; gap: .5rem }
.measure strong { min-width: 4.75rem }
.meter { display: flex; flex: 1 }
.meter > span { height: .6rem; border-radius: 2px; background: var(--stale-light) }
.column, .meter { print-color-adjust: exact }
