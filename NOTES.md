# Notes

## Rules that always hold
Who may see and do what:
- A visitor sees nothing but the sign-in forms. Nobody joins without an invitation.
- An editor sees the board, each slot's history and everyone's desk hours. They replace, confirm or take down any slot's wording, undo their own change, line up changes, cancel anyone's, and change only their own hours.
- A chief also reviews the stale hours, arranges the slots, changes anyone's hours, sees email addresses, and invites or disables editors.
- An admin does all that a chief does, and gives out roles.

The board:
- A slot is flagged for the night if, and only if, it's stale now or will be before the next staffed minute, counting what's lined up. That minute is the first one after the desk next empties, so a handover doesn't end the watch, and any gap counts, even a lunch break. If there's no such minute, every slot that will ever be stale is flagged.
- If nobody changes anything, a slot is stale until then in just the minutes that the board forecast, even after the server's clock ran fast.
- A board that's been cut off for three minutes never gives the all-clear, and one that's in touch never says that it's out of date.
- Nothing goes stale out of sight. A retired slot has no wording and nothing waiting, and stays on the board if a fast clock has left it stale minutes to come.

Changing a slot:
- Nothing that's done to a slot changes whether a minute that has gone by was stale. That covers replacing, confirming, taking down, undoing, lining up, cancelling, going up and retiring.
- Nobody acts on a slot that isn't as they saw it. Replacing, confirming, taking down, undoing, lining up and cancelling are all refused if anyone has done any of them since the editor looked, even with the same words, or if a change's minute has come, even their own change's. After a restore, they're refused if the wording, its expiry or what's lined up isn't what the editor saw. Nobody is refused just because the server restarted.
- Each of a slot's entries ends as the next one begins, so no stale minute is counted twice.
- Confirming sets a new expiry, and never changes the words.
- Nobody records anything in a colleague's name, backdates it or redates it.
- Nobody records an expiry that has already passed, or new wording that's invisible, even by an undo.

Lined-up changes:
- A change starts after the present minute, and any expiry is after its start. A slot has at most ten waiting, and no two for the same minute.
- From its minute, a change is the slot's entry, in the name of whoever lined it up, even if the server was off or they've been disabled. That isn't backdating. A take-down that finds the slot empty records nothing, but counts as a change to the slot.
- A change that has gone up can't be cancelled. Cancelling a waiting one leaves nothing in the history.
- Replacing, confirming and taking down leave waiting changes in place. If the editor ticks "Cancel what’s lined up too", both are saved together or not at all.

Undo:
- An editor can undo only their own replacement, confirmation or take-down, within its ten minutes, and only while it's the slot's last change, counting what's lined up. Nobody else can, not even a chief. Nor can anyone undo an undo, or a lined-up change that has gone up.
- When Undo succeeds, the slot has just the wording and expiry that it had before that change, or is empty if it was. What's lined up is untouched, so cancelled changes stay cancelled.
- An Undo that's refused says why, and saves nothing. The row offers it even if the earlier wording has expired, or is invisible wording that an early release let in, and it's then refused for that reason.

Names:
- No new name is invisible, or like another of its kind. That counts colleagues who are disabled or only invited, and slots that are retired. Two that were alike before this rule keep their names until either is changed.

Desk hours:
- Nothing that anyone does to the desk hours changes whether a minute that has gone by was staffed. So hours that have been worked stay on the rota, and hours count only from when they're entered, even by a chief or an admin.
- Nobody has two shifts at once, and no shift is longer than a day.
- The board never waits for someone whose account has been disabled.

## Other rules that a user would notice
Time:
- Times are UK time, in whole minutes. Wording is stale from the minute that it expires, and a shift doesn't include the minute in which it ends.
- When the clocks go back, a typed time that comes twice is read as the earlier expiry, or the shorter shift. A shift that's all within that hour is in the second one. When they go forward, an expiry of 01:30 is read as 02:30, but a shift's 01:30 as 02:00. Repeated hours leave out that night if they then have no length. A lined-up change's start is read as an expiry is.

The board:
- "Stale for" adds up the whole of any present spell and every later one, until someone is back. If nobody is due they all count, and it's "Stale indefinitely" only if the last never ends. "From" is the start of the first, and orders the flagged slots.
- An unflagged slot that will be stale later reads "True when someone is back" and "Until" its first stale minute, and the dialogs give both times. Nothing says that it lasts the night, since the next gap may be a short one. One with changes waiting and no stale minute reads "Won’t go stale".
- Wording can be marked as not dating, and is then never flagged. The board takes the editor's word, and only queries a phrase such as "tonight", since "Today" can be a programme's name. Waiting wording is queried too.
- The timeline draws a stale stretch up to the change that ends it. One that nothing ends is drawn until someone is back.
- After the clock ran fast, a row shows the entry that went up early, and it and its dialogs count the stale time before that. A retired slot's row reads "Retired" in place of its buttons.
- A board that has gone three minutes without being brought up to date is headed "This board is out of date", and "Safe to leave" reads "Not flagged when last updated", until it next is. It still shows its last rows and clock, and its dialogs stay open. The minutes go on while the device sleeps or shows another screen.
- The board's title counts the flagged slots. In a tab that's behind another it's refreshed every 30 seconds, if the browser allows.

A slot's dialogs:
- A dialog's forecast is for the whole slot, as its row would then read. Cancelling a change asks first, and forecasts the slot without it. Replace only has its box while something is waiting.
- If the slot changes under a dialog, that shows what happened, and the editor can carry on from it. After a restore, it lists any waiting change that was lost as cancelled, and the refusal may only say "This slot has changed", and name nobody.
- Confirm warns of wording that's already stale, and says since when. It opens with the day and the time blank, so that the editor has to choose. If wording expires while the dialog is open, the warning appears and the fields keep what they hold. The warning is left out while the dialog is showing a change to the slot.
- Line up offers to start at the expiry of the slot's last wording, counting what's lined up, if that's still to come and no change is waiting for that minute. Otherwise its start is blank. A take-down that's last in line isn't wording, so the offer comes from the wording before it.
- Line up leaves out any ready-made expiry that isn't after the start. Until the start has a day and a time, it has them all.
- A slot's dialog keeps its buttons in view while the rest scrolls, along with any refusal, and Cancel's question and forecast. No message covers them. The page's refusals and notices go below the buttons, and a toast is hidden unless there's room beside the dialog.
- Cancel or Escape closes a dialog and drops what was typed. A click beside it does nothing. A slot's dialog closes if the slot is retired, and stays closed if it's brought back.

Undo:
- Undo takes one press, and is an entry of its own, so the slip stays in the history with any time that it was stale. It reads "Put back by", or "Taken down by" if the slot is left empty.
- A change's ten minutes begin with the minute on its entry, so one at 22:40 can be undone until 22:49 is over, and not while a clock that's been set back reads earlier. Renaming or moving the slot doesn't end them. Nor does retiring it, though Undo is refused while it's retired.

Desk hours and the review:
- Hours that end earlier in the day than they start run overnight. Hours can be entered until they're over, and up to a year ahead.
- New hours whose start has passed are saved as starting in the present minute, and so is a coming shift whose start is moved into the past. The page then says "Those hours count from 05:00." Overlaps are judged on the hours as they would be saved.
- Repeated hours are saved together or not at all, and are separate shifts after that. If the first day starts late, the later ones are saved whole.
- A shift has begun once its first minute has gone by. From then only its end can be changed, and giving it up ends it now.
- Disabling someone gives up all of their shifts, and enabling them doesn't bring those back.
- A review counts only the part of a stale spell that's within its days. It lists a retired slot only if that was stale then.

Names and wording:
- People's names, and slots', count as the same if they differ only in case, spaces, invisible characters or a letter's form, such as its width, or if they only swap common look-alikes, such as l and 1, or a Latin and a Cyrillic E. A person's name can't have a hidden mark that sets the direction of text.
- An editor can change their own name, and their entries then show the new one. The old one is free for anyone. An admin whom the settings add is called "Admin", or "Admin 2" and so on if that's taken.
- Hours read with their start on the left, and no name or wording reorders the text around it. Each name and wording runs in the direction of its first letter. A notice that quotes right-to-left text goes at the top of the screen.
