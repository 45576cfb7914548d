.track { position: relative; min-height: 2rem; height: 100% }
.bar { position: absolute; top: calc(50% - .3rem); height: .6rem; min-width: 2px; border-radius: 2px }
.bar.unstaffed { top: 0; height: 100%; border-radius: 0 }
.now-line { position: absolute; inset-block: 0; border-left: 2px solid var(--foreground) }
.mark { position: absolute; bottom: calc(50% + .35rem); translate: -50% }
.mark, .swatch.change { width: .7rem; height: .55rem; background: var(--primary-text); clip-path: polygon(0 0, 100% 0, 50% 100%) }

.unstaffed { background: var(--unstaffed) }
.fresh { background: var(--fresh) }
.stale { background: repeating-linear-gradient(120deg, var(--stale) 0 5px, var(--stale-light) 5px 8px) }
.mine { background: var(--primary-text) }
.colleague { background: light-dark(#a09bc4, #6b6890) }
.bar, .mark, .swatch { print-color-adjust: exact }

.axis { position: relative; height: 1.25rem; color: var(--muted-foreground); font-size: .75rem }
.axis span { position: absolute; translate: -50%; white-space: nowrap }

.key { display: inline-flex; align-items: center; gap: .4rem; color: var(--muted-foreground); font-size: .8rem }
.swatch { width: 1.1rem; height: .7rem; border-radius: 2px }
.swatch.now { width: 2px; height: .9rem; background: var(--foreground) }
