# Notes

## Open questions
- **Should an editor be able to enter hours that have already begun?** They can, since someone may come in first and enter their hours later. But that changes the chief's figures. At 07:00, an editor who enters 23:00 to 07:05, or moves a coming shift's start into the past, turns stale hours "with the desk empty" into hours "with someone in". The total stays the same. Nobody can undo it, even if it was a slip. The alternative is to count hours only from when they're entered, or to let a chief correct them.
- **Should editors choose their own names?** They do, and each entry shows its editor's present name. So someone who takes a name that a colleague has given up, or a rare look-alike, has all their entries shown under it. The alternative is that only a chief changes names.
- **What if the server's clock runs fast, and is then put right?** An entry that was saved meanwhile keeps its time. Until that time comes, its slot refuses any earlier expiry as having passed, and the review may count stale time that hasn't happened. The alternative is to let an admin redate entries, which could erase stale time.
- **Should there be a limit on what one editor can save?** There's none, since everyone is invited and can be disabled. A script could still fill the server's memory, or slow the board with hundreds of thousands of shifts. Clearing 250,000 took 8 of the 10 seconds that a request may have, so with more, a chief may have to clear them a month at a time before disabling their owner.
- **What does confirming do to the expiry?** The flag depends only on the expiry, so an editor who confirms says how long the wording will now last. If that's still before anyone is back, the slot stays flagged. The board takes their word, even that "Tonight at 9pm" doesn't date, which it queries but counts as safe to leave.
- **Does confirming stale wording forgive the time that it was stale?** No. Otherwise anyone could clear their stale hours by confirming just before they replace.
- **Can an editor report that wording went stale earlier than was recorded?** No. An expiry has to be in the future, since stale time can't be taken back, and a mistyped date would stay in the review for good.
- **Which is "the next staffed minute" while someone is on the desk?** It's the first one after the desk next empties. So a handover between colleagues doesn't end the watch, and any gap counts as the night, even a lunch hour. Before lunch, wording that expires at 21:00 therefore "lasts the night". On a desk that's never empty, all wording that expires is flagged. The alternative is to go by the end of the reader's own shift, or to ignore short gaps.
- **Can two people have the same name?** No, since the board shows only a name, so the second adds an initial. Two who already shared one before this rule keep it until either changes theirs, as nothing says who had it first. A chief can see any such pair under People.

## Rules that always hold
Who may see and do what:
- A visitor sees nothing but the sign-in forms. Nobody joins without an invitation.
- An editor sees the board, each slot's history and everyone's desk hours. They replace, confirm or take down any slot's wording, and change only their own hours.
- A chief also reviews the stale hours, arranges the slots, changes anyone's hours, sees email addresses, and invites or disables editors.
- An admin does all that a chief does, and gives out roles.

The board:
- A slot is flagged for the night if, and only if, it expires before the next staffed minute.
- Replacing the wording never erases time that it already spent stale. Nor does confirming it, taking it down or retiring its slot.
- Each of a slot's entries ends as the next one begins, so no stale minute is counted twice.
- Confirming a slot fails if a colleague has since replaced its wording, even with the same words.
- Confirming never changes the words.
- Nobody records anything in a colleague's name, or backdates it. So nobody takes or is given a name that a colleague has, even one who is disabled or only invited.
- Nobody records wording that has already expired.
- No new name or wording is invisible.
- No slot is given a name like another's, even a retired one's. Two that were alike before this rule keep their names.
- A retired slot has no wording, so nothing goes stale out of sight.

Desk hours:
- Hours that have been worked stay on the rota.
- Nobody has two shifts at once, and no shift is longer than a day.
- The board never waits for someone whose account has been disabled.

## Other rules that a user would notice
- Times are UK time, in whole minutes. Wording is stale from the minute that it expires, and a shift doesn't include the minute in which it ends.
- When the clocks go back, a typed time that comes twice is read as the earlier expiry, or the shorter shift. A shift that's all within that hour is in the second one. When they go forward, an expiry of 01:30 is read as 02:30, but a shift's 01:30 as 02:00. Repeated hours leave out that night if they then have no length.
- If nobody has any later hours, all wording that expires is flagged.
- Replacing, confirming and taking down are all refused if a colleague has done any of them since. The dialog shows their change, and the editor can carry on from it.
- Wording can be marked as not dating, and is then never flagged. The board queries it if it has a phrase such as "tonight".
- Hours that end earlier in the day than they start run overnight. Hours can be entered until they're over, and up to a year ahead.
- Repeated hours are saved together or not at all, and are separate shifts after that.
- Giving up a shift that has begun ends it now. Disabling someone gives up all of theirs, and enabling them doesn't bring those back.
- People's names, and slots', count as the same if they differ only in case, spaces, invisible characters or a letter's form, such as its width, or if they only swap common look-alikes, such as l and 1, or a Latin and a Cyrillic E. A person's name can't have a hidden mark that sets the direction of text. An entry shows its editor's present name, and a name that's been given up is free.
- An admin whom the settings add is called "Admin", or "Admin 2" and so on if that's taken.
- A review counts only the part of a stale spell that's within its days. It lists a retired slot only if that was stale then.
- The board's title counts the flagged slots. In a tab that's behind another it's refreshed every 30 seconds, if the browser allows.
- Cancel or Escape closes a dialog and drops what was typed. A click beside it does nothing.
