# Still True at Breakfast

This is a watch board for the editors of a broadcaster's homepage. A promotion such as "Tonight at 9pm" stops being true at a known time, and if the desk is empty then, it stays up until morning. Such wording is *stale*.

Editors record what each slot on the homepage says and when that expires, and they enter their desk hours. The board shows whoever is leaving every slot that will go stale before anyone is back, and for how long. They can then replace the wording, confirm that it will last, or line up a change for when the desk is empty. A chief reviews the stale hours by slot. The app keeps a record of the homepage, and doesn't publish to it.

## Flag a slot, and clear its flag

This works at any time of day, on a desk with no data yet. All its times are UK time. Start the server from this folder:

    ADMIN_EMAIL=you@example.com ADMIN_PASSWORD=a-long-password stet run --watch

1. Open http://127.0.0.1:8081, and sign in with that address and password.
2. Go to **Slots**, type `Sport`, and press **Add slot**.
3. Go to **Board**, and press **Add wording**. Type `Live: England v India`, press **At midnight**, and press **Record wording**. Sport is now under "Flagged for the night". It reads "Stale indefinitely", since nobody is due at the desk.
4. Go to **Desk hours**, and press **Add hours**. Move the day on by one, enter 06:00 and 14:00, and press **Save hours**. Back on the board, Sport reads "Stale for 6h". That's from midnight until you're in, so it's an hour more or less if the clocks change tonight.
5. Suppose that the match will go on all night. Press **Confirm**, then **When someone is back**, and then **Confirm it will last**. Sport moves to "Safe to leave", and the board says "Everything will still be true when someone is back".

For ten minutes you can press **Undo**, which brings the flag back. You could then clear it with **Replace**, which records new wording or takes it down, or with **Line up**, which does either at a later time. A slot's name leads to its history, and **Stale hours** is the chief's review.

Invite editors and a chief under **People**. `stet run` prints their invitations in place of mailing them. Admins give out roles, and can demote or disable each other. [NOTES.md](NOTES.md) has the rules, and says who may do what.

## Limits

- **A short gap hides the night until it's over.** If Bo leaves at 14:00 and Ann's hours start at 14:01, his board only looks as far as 14:01, and tonight's slots are flagged once she's in. A handover at 01:00 does the same on the night that the clocks go back, since it's read as an hour's gap.
- **Nobody can type a time in that night's second 01:00–02:00.** An expiry of 01:45 is read as the first one, so it's refused once that has passed, and so is a shift that ends then.
- **Nobody can redate an entry, even after the server's clock ran fast.** An entry that was saved meanwhile keeps its time. Until that time comes, its slot refuses any earlier expiry as having passed, and the review may count stale time that hasn't happened. A change to that slot has no Undo until then either. The same goes for a lined-up change that the fast clock put up early.
- **Nobody can clear a flag for the stale time before such an entry, until that time has passed.** The review will count those minutes whatever anyone records, so the board goes on forecasting them, even if the slot is retired.
- **A board can say that it's out of date up to a minute early,** since its three minutes run from the last time that it changed, and a quiet one only changes as its clock does.
- **There's no quota.** Everyone is invited and can be disabled, but a script could fill the server's memory, or slow the board with hundreds of thousands of shifts. Clearing 250,000 took 8 of the 10 seconds that a request may have, so with more, a chief may have to clear them a month at a time before disabling their owner.
- **A desk that's never empty has every slot flagged that will ever be stale,** since the board looks for the first staffed minute after a gap.
- **Undo can't put back wording whose expiry has passed,** since nobody may record such an expiry. It says so, and the wording is still in the slot's history.
- **Once a change has been lined up or undone, a release from before that feature won't start** unless it's told to drop those records. Its log says how.
- **An invitation outlasts the admin who sent it.** Whoever disables an admin should look under People for invitations to withdraw.
- **Nobody is told when an invitation bounces.** Only the server's log says that the mail was given up.
- **Rare look-alikes get through,** such as Armenian letters in place of Latin ones, or a slot's name that's spelled backwards and reversed by U+202E.
- **Only Chromium has been tried, and out/backup hasn't.** The tests of a restore copy a stopped server's files.

## What's proved, and what's only tested

An *entry* is a line of a slot's history, with its wording and expiry, who recorded them, and when. A slot is *as the editor saw it* if it has the wording, expiry, entry time and line-up that their board showed, and has had just as many changes, counting those that have come due.

### The brief's three rules

**A slot is flagged for the night if it expires before the next staffed minute.** It's proved that the board lists each slot that's in use once, with its wording and what's lined up, and any retired one that has stale minutes to come. A slot is flagged just when it's stale now, or will be before the desk has emptied and someone is back, counting what's lined up. Its stale time counts those minutes, and the earlier part of any present spell. If nobody changes anything, that forecast comes true, even after the clock ran fast. The slots' order, and who is named as last out and next in, are only tested.

**Replacing the wording never erases time that it already spent stale.** It's proved that replacing leaves every past minute as stale as it was, and so do confirming, taking down, undoing, lining up, cancelling and a change going up. No entry is ever changed or lost. Listing a slot's history is only tested.

**Confirming a slot fails if a colleague has since replaced its wording.** It's proved that an editor can only change a slot's wording or line-up while the slot is as they saw it. Putting the old words back doesn't hide a change, and a lined-up change counts once its minute has come. Even after a restore, the slot must have just the wording, expiry and line-up that the board showed. That a dialog sends what it showed is only tested. If a restore loses a change, and anyone makes the same one again in the same minute, that goes unnoticed.

### Where every proof stops

- The proofs are about the server, apart from the expiry that a dialog offers. What the page shows and sends, and the reasons that it gives for a refusal, are only tested.
- They take the server's clock to be right now, though it may have run fast before, with the results that Limits gives. One that's set back lets the desk hours be changed for the minutes that it repeats.
- They take it that Stet's store and sign-in work. Where something "succeeds", the editor is signed in, and any wording is within 200 characters.
- They rely on two jobs that are only tested. One is turning UK times and dates into minutes, and the other is telling which text is invisible or which names are alike.

### What else is proved

About changing a slot:
- **Replacing, confirming and taking down save just what was asked.** Each succeeds just when the slot is in use and as the editor saw it, any new expiry hasn't passed, any new wording is visible, and there's wording to confirm or take down. Each makes one entry, and leaves what's lined up unless it's asked to cancel that. Confirming never changes the words.
- **So do lining up and cancelling.** Lining up succeeds just when the slot is in use and as the editor saw it, the start is still to come and free, fewer than ten changes are waiting, any expiry is after the start, and any wording is visible. Cancelling succeeds just when the slot is as they saw it and the change is still waiting. Neither makes an entry or disturbs another change.
- **A change goes up in its minute.** From then the slot has that change's wording, time and editor, and it can't be cancelled. A take-down that finds the slot empty makes no entry. That a change stays up if the clock is then set back is only tested.
- **An editor can undo only their own last change, for ten minutes.** Undo is offered just when the slot's last change, counting what's lined up, is one that they made by hand, in this minute or the nine before, and isn't itself an undo. It then succeeds, unless the slot is retired or isn't as they saw it, or the earlier wording has expired or is invisible. No other undo is ever saved.
- **Undo puts back just what was there.** It makes one entry, with the wording and expiry that the slot had just before the change, or empty if it was. It doesn't touch what's lined up, or any other slot.
- **Stale wording isn't confirmed by default.** If the wording has expired when Confirm opens, no expiry is offered. Other wording that dates is offered one that's no earlier than its own, and lasts until someone is back, if anyone is due. An offer that's left alone stands for just that minute. Wording that expires while the dialog is open keeps its offer, with a warning, and the page's time can be two seconds behind, or more in an outage.
- **Entries are honest.** None is backdated, already expired or under a colleague's account, apart from a change going up as it was lined up. No change is lined up for a minute that has come, or under a colleague's account.

About names:
- **People and slots can be told apart.** Nobody is given a name that's invisible or like a colleague's, and no slot one that's invisible or like another's. The board gives the present name of whoever made each entry. Two people who shared a name before this rule keep it, and a name that's been given up can be taken.

About the chief:
- **The review's figures are the stale minutes.** Each slot's stale time, its part with the desk empty and its part on each day count just the minutes in which it was stale. Only a retired slot with none is left out, and the total stale time is the sum of the slots'. The review's dates, the number of spells, the longest spell, the other totals, and that no slot is listed twice are only tested.
- **Only a chief sees the review.** It's given to every chief and admin, and refused to editors.
- **No editor can arrange the slots or change a colleague's hours.** That fair changes to slots and hours are accepted, and saved as asked, is only tested.

About desk hours:
- **Nobody can rewrite when the desk was empty.** Nothing changes whether a past minute was staffed, or who was on the rota in it. That hours entered late count from the present minute is only tested.
- **Disabling someone leaves them no hours to come.** That they can't be given more is only tested.
- **The search for overlapping shifts finds one just when there is one,** if no shift is over 25 hours. It looks only at shifts that end within about a day of the new one, so a crowded rota doesn't stall it. How long a save or the board takes is only tested, on 100,000 shifts, by test/crowded_rota.py.

### What's checked on every save

These rules aren't proved, but a save is refused if it breaks one. The first two are also checked on an earlier release's data, as the server starts.
- Each entry ends as the next begins. The proofs of the board's flags and forecasts, and of the chief's figures, rest on this.
- No shift is over 25 hours.
- Nobody has two shifts at once.
- A slot's waiting changes are in order, and no two share a minute.
- A retired slot has no wording and nothing waiting.
- Only a chief sets someone else's name.

### What's only tested

Tests alone show that a board that's cut off says so, that text is drawn in order, and that no message covers a dialog's buttons. The same goes for a visitor seeing nothing, only a chief seeing email addresses, and who may invite, disable or give roles.

The tests read back the figures and drawings, and cover the dialogs in small windows, the changes of the clocks, races, lost replies, crashes, restarts and restores. src/model.tests plays generated runs of days against the server, and compares the board and the review with a model that watches every hour. test/reading_order.py measures where Chromium draws each letter, beside names and wording in Arabic and Hebrew. src/readme.tests follows the example above.

## Finding your way

Check a change with these commands. The tests need Node 22.15 or later, Python 3.9 or later, and Chromium.

    stet prove --thorough              # proves the claims
    stet test --thorough --scripts     # runs every test
    stet accept                        # records the saved types, after they change

The server and the page both use share/:
- versions.stet has what a slot says from a given minute. forecast.stet finds when that will be stale, and night.stet decides whether it's flagged. fast_clock.stet has what both sides must agree on after the clock ran fast.
- direction.stet keeps a name from reordering a sentence, so put every name through it, or through the view Name. joining.stet says that people need an invitation, and the rest is about time.

The server is in src/:
- entries.stet and state.stet have the saved data. rules.stet has the rules that every save keeps, and row_checks.stet what they ask of each row.
- access.stet says who may see what. The whole desk shares its rows, so its tables are private to the state module, and no row has an owner.
- board, wording, line_ups, history, rota, review and slots are what the page calls, and Undo is in wording.stet. The files that end in `_changes` make their edits. account, people and reset are about accounts.
- going_up.stet works out what a saved slot has become by now, as its lined-up changes go up. coming_spells.stet finds its stale time for the board, and past_spells.stet for the review.
- meanings.stet says what the saved rows mean to a claim. It may look like a copy of the code, as model.tests may, but keep them apart, or one slip would change both. entry_order.stet and overlaps.stet have lemmas.
- A .tests file is named for the module or the topic that it tests. helpers/ has the desk that scenes start from, its times, the calls on slots and hours, and ways to read the page.

The page is in site/src/, which has a file for each screen:
- slot_dialog.stet draws a slot's dialog around one of the forms in wording_forms.stet or line_up_forms.stet. forecasts.stet says what sending that form would do.
- freshness.stet tells when the board is out of date, and messages.stet places Stet's own notices.

The page uses Stet's look, data table, sortable list, dialogs, notices, tabs, toasts, tooltips and icons. The board and the rota are lists of timelines, and not data tables, since their rows share one time axis and have a fixed order. A slot's waiting changes are a short list inside its row, always in the order that they start. Undo is a button on its row, and not a toast's, since it has to outlast a reload and go as soon as the slot changes. Times are written out in place of widgets/relative_time, since a handover needs the exact UK time. Stet has no part for charts here, so those are drawn with CSS.

## Putting it online
Stet's pages are experimental, and `stet doc KNOWN.pages` lists their known bugs.

For a hosting service, run `stet release --verify --target x86_64-linux-gnu` and then `stet deploy docker`, which adds a Dockerfile and out/backup. Ship everything in out/, and give it these settings. `stet doc DEPLOY BACKUPS` has the rest.
- HOST=0.0.0.0 serves other machines, and PORT is 8080 by default. HOSTS lists the names that people call it by, separated by commas, such as notes.example.com or a router's nas.lan or nas.fritz.box. The server refuses any other, apart from an address or a local name such as localhost.
- STET_BEHIND_PROXY=https says that a proxy in front of it handles TLS. With no proxy, as on a local network, set it to `none`. Passwords and cookies then travel unencrypted.
- DATA is the folder that it saves in, which has to be on a disk that lasts. After the first start, set DATA_THERE=1, so that it won't start empty if that disk is missing. Back it up with `out/backup --from FOLDER --to NEW_FOLDER`, and never with cp.
- ADMIN_EMAIL and ADMIN_PASSWORD add an admin. Use an address that's yours, since its mail can reset the password. If no admin can sign in, a new address adds another.
- SMTP is the mail relay's HOST:PORT, and SMTP_LOGIN is user:password@HOST if it needs a login. MAIL_FROM is the sender's address, and SITE_URL is where a mail's links lead.
