@import "stet/look";

@palette { color: #4338a8 }

:root {
  --font-heading: Charter, "Bitstream Charter", "Iowan Old Style", Georgia, serif;
  --dawn: #ffcf8f;
  --fresh: light-dark(#2f8f6f, #4cbf9a);
  --stale: light-dark(#c0351d, #ff8a70);
  --stale-light: light-dark(#e8836f, #b04f3b);
  --unstaffed: light-dark(#e4e2f4, #2b2950);
}

.brand { font-family: var(--font-heading) }
.account-link { display: flex; align-items: center; gap: .5rem; color: inherit; text-decoration: none }

/* A chief's five links leave no room for names on a tablet. */
@media (48rem < width <= 68rem) {
  .brand > span, .account-name, .shell > header nav svg { display: none }
}

.panel { overflow: hidden; border: 1px solid var(--border); border-radius: .75rem; background: var(--card) }
.pair { display: grid; grid-template-columns: 1fr 1fr; gap: 1rem; align-items: start }

.quoting { position: sticky; top: 4rem; z-index: 1; background: var(--background); overflow-wrap: anywhere }
.dead-end { padding: 4rem 1.5rem; text-align: center; justify-items: center }
.legend { --gap: 1rem }
form.card { align-content: start }
.review { --gap: 1.25rem }

.wording { margin: 0; font: 1.15rem / 1.3 var(--font-heading); overflow-wrap: anywhere }

/* Only the body scrolls, so the buttons and any refusal stay in view. It reaches the dialog's sides,
   to leave room for focus rings and a scroll bar. */
.slot-dialog { width: 34rem; padding: 0 0 1rem }
.slot-dialog[open], .slot-dialog > form { display: flex; flex-flow: column nowrap; align-items: stretch; gap: 0; min-height: 0 }
.slot-dialog > form { margin: 0 }
.dialog-body { position: relative; display: grid; grid-template-columns: minmax(0, 1fr); gap: 1.25rem; min-height: 6rem; padding: 1.5rem 1.5rem 1rem; overflow-y: auto; scroll-padding-block: 1rem }
.dialog-body > h2 { margin: 0 }
.dialog-body > [role=status]:empty { position: absolute }
.dialog-question { display: grid; gap: .5rem; margin: 0; padding: .75rem 1.5rem 1rem }
.slot-dialog footer { margin: 0; padding: 1rem 1.5rem 0 }
.slot-dialog .form-error { margin: 1rem 1.5rem 0 }
.dialog-messages { flex: none; max-height: 30dvh; margin: 0; overflow-y: auto; overflow-wrap: anywhere }
.dialog-status > * { margin: 1rem 1.5rem 0; color: var(--muted-foreground) }

/* A toast is about an earlier change, so it only shows if there's room beside the dialog. */
@media (width < 82rem) {
  .slot-dialog .toasts { display: none }
}

.quoted { display: grid; justify-items: start; gap: .25rem; padding: .75rem 1rem; border-radius: var(--radius); background: var(--muted) }
.overtaken { border: 2px solid var(--warning) }
.expiry { display: grid; gap: .75rem }
.expiry .kinds { column-gap: 1.25rem }
.overtaken > button { margin-top: .25rem }
.take-down { margin-right: auto }

/* The heading has the rows' columns, so that its axis lines up with their tracks. */
.board-heading, .board-rows { --board-columns: minmax(0, 1.1fr) minmax(0, 1fr) 13.5rem 17rem }
.board-heading { display: grid; grid-template-columns: var(--board-columns); align-items: end }
.board-heading h2 { padding: .7rem 1.25rem; font-size: 1.15rem }
.board-heading .badge { font-family: var(--font-sans) }
.board-rows { margin: 0; padding: 0; list-style: none }

@media (max-width: 69rem) {
  .board-heading, .board-rows { --board-columns: minmax(0, 1fr) }
  .board-heading { padding-inline: 1.25rem }
  .board-heading h2 { padding-inline: 0 }
}

/* The sky runs from midnight to first light. */
.sky { color: #fff; background: linear-gradient(105deg, #13143a, #272262 50%, #5b3270 80%, #9a4a4a) }

.doorway { display: grid; grid-template-columns: 1fr 1fr; min-height: 100dvh }
.doorway > main { align-self: center }
.doorway > .sky { display: grid; align-content: center; gap: 1rem; padding: clamp(1.5rem, 6vw, 5rem); font-size: 1.15rem }
.doorway > .sky svg { width: 3rem; height: 3rem; color: var(--dawn) }
.masthead { font: 600 clamp(1.8rem, 4vw, 3rem) / 1.1 var(--font-heading) }

@media (max-width: 48rem) {
  .doorway { grid-template-columns: 1fr; align-content: start }
}

.sign-in { width: 100%; max-width: 24rem; margin-inline: auto }
.signed-out { visibility: hidden }
.sign-in-again { width: 26rem; border: 0; background: none; box-shadow: none }
.sign-in-again[open] { display: grid; gap: 1rem }
.sign-in-again > .row { order: -1 }
.sign-in-again::backdrop { background: var(--background) }
fieldset[name=code] { display: contents }
