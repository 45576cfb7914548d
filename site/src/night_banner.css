.banner { display: grid; gap: 1.25rem; padding: clamp(1.1rem, 3vw, 1.75rem); border-radius: .75rem; print-color-adjust: exact }
h1 { color: inherit; font-size: clamp(1.5rem, 3.2vw, 2.2rem); line-height: 1.15 }
hgroup p, dt, dd + dd { color: #d9d6f5; font-size: .9rem }
dl { display: flex; flex-wrap: wrap; gap: .75rem clamp(1.5rem, 5vw, 4rem); margin: 0 }
dl > div { display: block }
dt { display: flex; align-items: center; gap: .4rem; color: var(--dawn) }
dd { margin: 0 }
dt + dd { font-size: 1.2rem; font-weight: 600 }
a { color: inherit; text-decoration: underline }
