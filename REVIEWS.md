# Reviews

## 8 January 2027, after Undo (f903a27)

Two bugs were seen. The first needs the server's clock to go wrong, and the second is small. Nothing lost data, panicked or let anyone do what they shouldn't.

The inputs start as TICKET.md's cases do: it's 22:40 on Monday, Ann leaves at 23:00, Bo is back at 06:00, and Sport says "Live: England v India" until 02:30.

### Bugs

**1. After the server's clock has run fast, the board calls a slot safe for a night in which it's stale.**
- Input: Ann lines up "Highlights" for 05:00, expiring at 12:00. Sport reads "Stale for 2h 30m". The server's clock runs eight hours fast for two minutes, and is put right (`move_clock` in a scene). Nobody does anything. Ann opens the board at 22:44.
- Right answer: Sport is still flagged for 02:30 to 05:00. NOTES.md says that a slot is flagged if it will be stale before the next staffed minute, and is then stale "in just the minutes that the board forecast". It allows that an entry keeps a wrong time, but these times are all right.
- What it did: the board says "Everything will still be true when someone is back". Sport is under "Safe to leave", with "Highlights" and "went up at 05:00 tomorrow". It's still unflagged at 03:00. At 06:00 the review and the history both count 2h 30m stale, which the board had stopped forecasting.
- One hour fast is enough if Sport expires at 23:00 and the change is for 23:30. README.md's Limits named the fast clock, but not the lost flag.

**2. A message can cover a dialog's buttons.**
- Input: Bo has lined up one change for Sport. In a window of 1366 by 700, Ann opens Replace. Bo confirms Sport, and Ann presses "Take it down instead".
- Right answer: the refusal and the buttons both show, as they do when "Record wording" is refused. NOTES.md says that a dialog "keeps its buttons in view while the rest scrolls, along with any refusal".
- What it did: the refusal lies over all three buttons. At 390 by 800 it covers "Take it down instead" and "Cancel". It was still there after 25 seconds, and went when she pressed "Carry on from this".
- Likewise at 390 by 800, confirm one slot and open Line up on the next. The first one's toast covers "Line it up" and "Cancel" for a few seconds.

### For the owner to decide
These are as README.md or NOTES.md describes them, but could hurt someone.
- **A slip on a slot that's already stale can't be undone.** This is NOTES.md's open question. Hero expired at 21:00, and at 22:40 Ann replaces it by mistake with wording that doesn't date. The row offers Undo, which is refused. The board then says that everything will still be true, and by 06:00 the review has 1h 40m for a homepage that was stale for 9h. She can't type the old expiry either, only one that's still to come.
- **A minute's gap at a handover hides the night.** If Bo leaves at 14:00 and Ann's hours start at 14:01, Bo's board says that everything will still be true, and has Sport under "Safe to leave". It's only flagged once Ann is in.
- **Undo doesn't bring back a colleague's lined-up changes,** as the ticket asks. If Ann ticks "Cancel what’s lined up too" on the wrong slot, Bo's waiting wording is nowhere, not even in the history. She's told "Your change to Sport is undone."
- **Wording that expires while Confirm is open is confirmed by one press.** Opened at 20:58 and pressed at 21:30, "Tonight at 9pm" lasts until 06:00. The dialog does show its warning.
- **A change that's saved while the clock is a day fast blocks its slot for that day.** Once the clock is right, an expiry of 02:30 is refused as having passed, and there's no Undo.
- **Rarer look-alikes get through.** Beside "ann", the same name with two Armenian letters (U+0578) for its n's is accepted.

### What was tried
- On the built server: a stranger, and an editor calling a chief's exports. Undo by a colleague, a chief and an admin, with made-up revisions, and sent twice. 200 races of two undos with a confirmation and a take-down, each of which saved just one, and every page of that history. A kill with a change due, and Undo after the restart. Inviting taken addresses.
- Odd input: the first and last minutes and dates that the types allow, 200 emoji, 201 letters, markup, NUL, and invisible or right-to-left wording.
- Size: with 200 slots of ten longest changes, 105,000 shifts and a desk that's never empty for two months, the board and the review each took under 0.1 s. Disabling the owner of those shifts took 1 s.
- In Chromium: a double click, a double tap and a held Enter on Undo, none of which undid a second slot. Half-typed times, a five-digit year, a reload with a dialog filled in, and the dialogs with nine changes waiting in small windows.
- In scenes: a clock that runs fast, Undo while offline, and the owner's cases above.
- Not tried: going back to an earlier release, the nights when the clocks change, and any browser but Chromium.

## 8 January 2027, a second look (5f12868)

This went where the review above didn't: desk hours, accounts, the nights when the clocks change, outages, and upgrading or restoring the data. Two more bugs were seen. The first is only in how the page reads, and the second needs the data to be restored. Nothing lost data, panicked or let anyone do what they shouldn't. The code hasn't changed, so the two bugs above still stand.

### Bugs

**1. Desk hours read backwards beside a name in Arabic or Hebrew, so a day shift looks like a night shift.**
- Input: an editor called "مريم" enters 14:00 to 23:00, and one called "שרה" enters 09:00 to 17:00. Anyone opens Desk hours.
- Right answer: the rows read "14:00–23:00" and "09:00–17:00", as they do beside any other name. Both names are allowed, and have no hidden marks.
- What it did: Chromium draws "23:00–14:00" and "17:00–09:00", to the left of each name. NOTES.md says that hours which end earlier than they start run overnight, so these read as cover for the night. "Remove these hours?" shows "23:00–14:00" too. The saved hours and the bars are right, and only a picture of the page shows the fault.
- Wording is scrambled too, if it mixes directions. "شاهد BBC الليلة!" ("Watch BBC tonight!") is drawn on the board with its first word on the left, so it reads as "tonight BBC watch".

**2. After the data is restored, an open Confirm dialog can confirm a colleague's replacement unread.**
- Input: stop the server, copy its data, and start it again. Bo replaces Sport with "Highlights all night", and Ann opens Confirm. Restart the server on the copy, with her dialog still open. Bo replaces Sport with "Live now: final over", expiring at 02:30. Ann presses "Confirm it will last".
- Right answer: it's refused. SPEC.md says that "confirming a slot fails if a colleague has since replaced its wording".
- What it did: the dialog said "This slot has changed" after the restore, but dropped that when Bo replaced the wording, and showed only "Highlights all night". Her press succeeded. "Live now: final over" was confirmed in her name until 06:00, and moved to "Safe to leave".
- It took as many changes to the slot after the restore as the restore had lost. The copy was of a stopped server's folder, since this machine lacks the tool that writes out/backup.

### For the owner to decide
- **A handover at 01:00 on the night that the clocks go back hides the rest of that night.** On 30 October 2027 Ann has 17:00–01:00, Bo has 01:00–04:00, Cy is in at 10:00, and Sport expires at 05:00. A week earlier, those hours give "Stale for 5h". That evening the board says "Everything will still be true", with "Last out 01:00", "Next in 01:00" and "Unwatched for 1h". It follows from two rules in NOTES.md: each shift is read as the shorter one, and any gap counts.
- **Nobody can type a time in the second 01:00–02:00 of that night.** With the board reading 01:10, an expiry of 01:45 is refused as "already passed", and a shift's end of 01:45 as "already over".
- **A board that's cut off stops saying so once its notice is dismissed.** Ann goes offline and dismisses "This page couldn't be brought up to date". Bo brings Sport's expiry forward into the night. An hour later her board still says "Everything will still be true", and only its stopped clock shows that it's old.
- **An invitation outlasts the admin who sent it.** An admin invites another address as an admin, and is then disabled. The link still makes an admin, so whoever removes an admin has to look for their invitations too.
- **Nobody is told when an invitation bounces.** If the relay refuses the address, inviting still succeeds, and only the server's log says that the mail was given up.
- **A chief can make two slots that both read "Sport",** by naming the second U+202E and then "tropS". NOTES.md bars such marks only from people's names.

### What was tried
- Desk hours, in scenes: a chief changing or removing a shift under its editor's open dialog, and while their save was in flight. Saving as the shift ends, repeats from a day that's over, and clearing days in mid-shift.
- Both changes of the clocks, with the dialogs, Undo across the change, and the review of the 25-hour day. New Year, midnight under an open dialog, and odd dates and periods in the address.
- Accounts: inviting again, withdrawing and disabling before a link is used, a chief inviting over an admin's invitation, and 60 races of two admins demoting each other. A disabled admin's or an editor's address as ADMIN_EMAIL. A relay that's down, or refuses some addresses, with a kill meanwhile.
- Data: upgrading through the releases before line-ups and before Undo, and going back to each, which did as README.md says. A journal that's cut short or has a bit flipped, and a second server on the same folder, each of which refused to start.
- In Chromium: two people sharing a browser, a session that ends under a filled-in dialog, and being disabled or demoted with a page open. A two-minute outage in mid-save, and a device whose clock is three days out. Bad text left in hidden fields, and double clicks on Slots and People. Each signed-in screen and the slots' dialogs in six windows, from 320 wide and from 350 high.
- Not tried: any browser but Chromium, a proxy in front, and `stet deploy docker` and out/backup. This machine lacks Stet's extra tools, so `stet release --verify` passed without verifying.
