# Notes

## Open questions
- **What does confirming do to the expiry?** The flag depends only on the expiry, so an editor who confirms says how long the wording will now last. If that's still before anyone is back, the slot stays flagged.
- **Does confirming stale wording forgive the time that it was stale?** No. Otherwise anyone could clear their stale hours by confirming just before they replace.
- **Can an editor report that wording went stale earlier than was recorded?** No. An expiry has to be in the future, since stale time can't be taken back, and a mistyped date would stay in the review for good.
- **Which is "the next staffed minute" while someone is on the desk?** It's the first one after the desk next empties. So a handover between colleagues doesn't end the watch, and any gap counts as the night, even a lunch hour.

## Rules that always hold
Who may see and do what:
- A visitor sees nothing but the sign-in forms. Nobody joins without an invitation.
- An editor sees the board, each slot's history and everyone's desk hours. They replace, confirm or take down any slot's wording, and change only their own hours.
- A chief also reviews the stale hours, arranges the slots, changes anyone's hours, sees email addresses, and invites or disables editors.
- An admin does all that a chief does, and gives out roles.

The board:
- A slot is flagged for the night if, and only if, it expires before the next staffed minute.
- Replacing the wording never erases time that it already spent stale. Nor does confirming it, taking it down or retiring its slot.
- Confirming a slot fails if a colleague has since replaced its wording, even with the same words.
- Confirming never changes the words.
- Nobody records anything in a colleague's name, or backdates it.
- Nobody records wording that has already expired.
- A retired slot has no wording, so nothing goes stale out of sight.

Desk hours:
- Hours that have been worked stay on the rota.
- Nobody has two shifts at once.
- The board never waits for someone whose account has been disabled.
