# Reviews

## 8 January 2027, after Undo (f903a27)

Two bugs were seen. The first needs the server's clock to go wrong, and the second is small. Nothing lost data, panicked or let anyone do what they shouldn't.

The inputs start as TICKET.md's cases do: it's 22:40 on Monday, Ann leaves at 23:00, Bo is back at 06:00, and Sport says "Live: England v India" until 02:30.

### Bugs

**1. After the server's clock has run fast, the board calls a slot safe for a night in which it's stale.**
- Input: Ann lines up "Highlights" for 05:00, expiring at 12:00. Sport reads "Stale for 2h 30m". The server's clock runs eight hours fast for two minutes, and is put right (`move_clock` in a scene). Nobody does anything. Ann opens the board at 22:44.
- Right answer: Sport is still flagged for 02:30 to 05:00. NOTES.md says that a slot is flagged if it will be stale before the next staffed minute, and is then stale "in just the minutes that the board forecast". It allows that an entry keeps a wrong time, but these times are all right.
- What it did: the board says "Everything will still be true when someone is back". Sport is under "Safe to leave", with "Highlights" and "went up at 05:00 tomorrow". It's still unflagged at 03:00. At 06:00 the review and the history both count 2h 30m stale, which the board had stopped forecasting.
- One hour fast is enough if Sport expires at 23:00 and the change is for 23:30. README.md's Limits named the fast clock, but not the lost flag.

**2. A message can cover a dialog's buttons.**
- Input: Bo has lined up one change for Sport. In a window of 1366 by 700, Ann opens Replace. Bo confirms Sport, and Ann presses "Take it down instead".
- Right answer: the refusal and the buttons both show, as they do when "Record wording" is refused. NOTES.md says that a dialog "keeps its buttons in view while the rest scrolls, along with any refusal".
- What it did: the refusal lies over all three buttons. At 390 by 800 it covers "Take it down instead" and "Cancel". It was still there after 25 seconds, and went when she pressed "Carry on from this".
- Likewise at 390 by 800, confirm one slot and open Line up on the next. The first one's toast covers "Line it up" and "Cancel" for a few seconds.

### For the owner to decide
These are as README.md or NOTES.md describes them, but could hurt someone.
- **A slip on a slot that's already stale can't be undone.** This is NOTES.md's open question. Hero expired at 21:00, and at 22:40 Ann replaces it by mistake with wording that doesn't date. The row offers Undo, which is refused. The board then says that everything will still be true, and by 06:00 the review has 1h 40m for a homepage that was stale for 9h. She can't type the old expiry either, only one that's still to come.
- **A minute's gap at a handover hides the night.** If Bo leaves at 14:00 and Ann's hours start at 14:01, Bo's board says that everything will still be true, and has Sport under "Safe to leave". It's only flagged once Ann is in.
- **Undo doesn't bring back a colleague's lined-up changes,** as the ticket asks. If Ann ticks "Cancel what’s lined up too" on the wrong slot, Bo's waiting wording is nowhere, not even in the history. She's told "Your change to Sport is undone."
- **Wording that expires while Confirm is open is confirmed by one press.** Opened at 20:58 and pressed at 21:30, "Tonight at 9pm" lasts until 06:00. The dialog does show its warning.
- **A change that's saved while the clock is a day fast blocks its slot for that day.** Once the clock is right, an expiry of 02:30 is refused as having passed, and there's no Undo.
- **Rarer look-alikes get through.** Beside "ann", the same name with two Armenian letters (U+0578) for its n's is accepted.

### What was tried
- On the built server: a stranger, and an editor calling a chief's exports. Undo by a colleague, a chief and an admin, with made-up revisions, and sent twice. 200 races of two undos with a confirmation and a take-down, each of which saved just one, and every page of that history. A kill with a change due, and Undo after the restart. Inviting taken addresses.
- Odd input: the first and last minutes and dates that the types allow, 200 emoji, 201 letters, markup, NUL, and invisible or right-to-left wording.
- Size: with 200 slots of ten longest changes, 105,000 shifts and a desk that's never empty for two months, the board and the review each took under 0.1 s. Disabling the owner of those shifts took 1 s.
- In Chromium: a double click, a double tap and a held Enter on Undo, none of which undid a second slot. Half-typed times, a five-digit year, a reload with a dialog filled in, and the dialogs with nine changes waiting in small windows.
- In scenes: a clock that runs fast, Undo while offline, and the owner's cases above.
- Not tried: going back to an earlier release, the nights when the clocks change, and any browser but Chromium.
