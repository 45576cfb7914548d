ol { padding: 0 0 0 .5rem; list-style: none }
li { position: relative; display: grid; justify-items: start; gap: .25rem; margin: 0; padding: 0 0 1.5rem 1.5rem; border-left: 2px solid var(--border) }
li:last-child { border-color: transparent }

li::before {
  content: "";
  position: absolute;
  top: .25rem;
  left: calc(-.4rem - 1px);
  width: .8rem;
  height: .8rem;
  border-radius: 50%;
  background: var(--fresh);
  box-shadow: 0 0 0 .3rem var(--background);
}

li.went-stale::before { background: var(--stale) }
