# Notes

## Open questions
There are none.

## Rules that always hold
Who may see and do what:
- A visitor sees nothing but the sign-in forms. Nobody joins without an invitation.
- An editor sees the board, each slot's history and everyone's desk hours. They replace, confirm or take down any slot's wording, and change only their own hours.
- A chief also reviews the stale hours, arranges the slots, changes anyone's hours, sees email addresses, and invites or disables editors.
- An admin does all that a chief does, and gives out roles.

The board:
- A slot is flagged for the night if, and only if, it expires before the next staffed minute. That's the first one after the desk next empties, so a handover doesn't end the watch, and any gap counts, even a lunch break.
- Replacing the wording never erases time that it already spent stale. Nor does confirming it, taking it down or retiring its slot.
- Each of a slot's entries ends as the next one begins, so no stale minute is counted twice.
- Confirming a slot fails if a colleague has since replaced its wording, even with the same words.
- Confirming sets a new expiry, and never changes the words. If that expiry is still before anyone is back, the slot stays flagged.
- Nobody records anything in a colleague's name, or backdates it. Nobody can redate an entry, even after the server's clock ran fast.
- Editors choose their own names, but nobody takes or is given one like a colleague's, even if that colleague is disabled or only invited. Two who shared a name before this rule keep it until either changes theirs.
- Nobody records an expiry that has already passed.
- No new name or wording is invisible.
- No slot is given a name like another's, even a retired one's. Two that were alike before this rule keep their names.
- A retired slot has no wording, so nothing goes stale out of sight.

Desk hours:
- Nothing that anyone does to the desk hours changes whether a minute that has gone by was staffed. So hours that have been worked stay on the rota, and hours count only from when they're entered, even by a chief or an admin.
- Nobody has two shifts at once, and no shift is longer than a day.
- The board never waits for someone whose account has been disabled.

## Other rules that a user would notice
- Times are UK time, in whole minutes. Wording is stale from the minute that it expires, and a shift doesn't include the minute in which it ends.
- When the clocks go back, a typed time that comes twice is read as the earlier expiry, or the shorter shift. A shift that's all within that hour is in the second one. When they go forward, an expiry of 01:30 is read as 02:30, but a shift's 01:30 as 02:00. Repeated hours leave out that night if they then have no length.
- If nobody has any later hours, or the desk is never empty, all wording that expires is flagged.
- Unflagged wording with an expiry reads "True when someone is back", and the dialogs give both times. Nothing says that it lasts the night, since the next gap may be a short one.
- Stale wording can be confirmed, since a match may overrun. Its dialog says since when it has been stale, and opens with the day and the time blank. If wording expires while the dialog is open, the warning appears and the fields keep what they hold. The warning is left out while the dialog is showing a colleague's change.
- Replacing, confirming and taking down are all refused if a colleague has done any of them since. The dialog shows their change, and the editor can carry on from it.
- Wording can be marked as not dating, and is then never flagged. The board takes the editor's word, and only queries a phrase such as "tonight", since "Today" can be a programme's name.
- Hours that end earlier in the day than they start run overnight. Hours can be entered until they're over, and up to a year ahead.
- New hours whose start has passed are saved as starting in the present minute, and so is a coming shift whose start is moved into the past. The page then says "Those hours count from 05:00." Overlaps are judged on the hours as they would be saved, and later days of a repeat are saved whole.
- A shift has begun once its first minute has gone by. It then keeps its start, and its end can still be changed.
- Repeated hours are saved together or not at all, and are separate shifts after that.
- Giving up a shift that has begun ends it now. Disabling someone gives up all of theirs, and enabling them doesn't bring those back.
- People's names, and slots', count as the same if they differ only in case, spaces, invisible characters or a letter's form, such as its width, or if they only swap common look-alikes, such as l and 1, or a Latin and a Cyrillic E. A person's name can't have a hidden mark that sets the direction of text. An entry shows its editor's present name, and a name that's been given up is free.
- An admin whom the settings add is called "Admin", or "Admin 2" and so on if that's taken.
- There's no quota on what one editor can save.
- A review counts only the part of a stale spell that's within its days. It lists a retired slot only if that was stale then.
- The board's title counts the flagged slots. In a tab that's behind another it's refreshed every 30 seconds, if the browser allows.
- Cancel or Escape closes a dialog and drops what was typed. A click beside it does nothing. A slot's dialog closes if the slot is retired, and stays closed if it's brought back.
