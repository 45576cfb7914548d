# Still True at Breakfast

A watch board for a broadcaster's homepage. Editors record what each slot says and when that stops being true, and enter their desk hours. The board shows whoever is leaving every slot that will go stale before anyone is back, and for how long, so that they can replace the wording, confirm that it will last, or line up a change for when the desk is empty. An editor who changes the wrong slot has ten minutes to undo it. The chief reviews the stale hours by slot. The app keeps a record of the homepage, and doesn't publish to it.

## Starting it

    ADMIN_EMAIL=you@example.com ADMIN_PASSWORD=a-long-password stet run --watch

Open http://127.0.0.1:8081 and sign in. Add the homepage's slots under Slots, enter your Desk hours, and invite editors and a chief under People. `stet run` prints their invitations in place of mailing them. Admins give out roles, and can demote or disable each other.

    stet prove --thorough              # proves the claims
    stet test --thorough --scripts     # needs Node 22.15 or later, Python 3.9 or later, and Chromium
    stet accept                        # records the saved types, after they change

[NOTES.md](NOTES.md) has the rules, and says who may do what.

## Limits

- **A short gap hides the night until it's over.** If Bo leaves at 14:00 and Ann's hours start at 14:01, his board only looks as far as 14:01, and tonight's slots are flagged once she's in. A handover at 01:00 does the same on the night that the clocks go back, since it's read as an hour's gap.
- **Nobody can type a time in that night's second 01:00–02:00.** An expiry of 01:45 is read as the first one, so it's refused once that has passed, and so is a shift that ends then.
- **Nobody can redate an entry, even after the server's clock ran fast.** An entry that was saved meanwhile keeps its time. Until that time comes, its slot refuses any earlier expiry as having passed, and the review may count stale time that hasn't happened. A change to that slot has no Undo until then either. The same goes for a lined-up change that the fast clock put up early.
- **Nobody can clear a flag for the stale time before such an entry, until that time has passed.** The review will count those minutes whatever anyone records, so the board goes on forecasting them, even if the slot is retired.
- **A board can say that it's out of date up to a minute early,** since its three minutes run from the last time that it changed, and a quiet one only changes as its clock does.
- **There's no quota.** Everyone is invited and can be disabled, but a script could fill the server's memory, or slow the board with hundreds of thousands of shifts. Clearing 250,000 took 8 of the 10 seconds that a request may have, so with more, a chief may have to clear them a month at a time before disabling their owner.
- **A desk that's never empty has every slot flagged that will ever be stale,** since the board looks for the first staffed minute after a gap.
- **Undo can't put back wording whose expiry has passed,** since nobody may record such an expiry. It says so, and the wording is still in the slot's history.
- **Once a change has been lined up or undone, a release from before that feature won't start** unless it's told to drop those records. Its log says how.
- **An invitation outlasts the admin who sent it.** Whoever disables an admin should look under People for invitations to withdraw.
- **Nobody is told when an invitation bounces.** Only the server's log says that the mail was given up.
- **Rare look-alikes get through,** such as Armenian letters in place of Latin ones, or a slot's name that's spelled backwards and reversed by U+202E.
- **Only Chromium has been tried, and out/backup hasn't.** The tests of a restore copy a stopped server's files.

## What's proved, and what's only tested

An *entry* is a line of a slot's history: its wording and expiry, who recorded them, and when. A slot is *as the editor saw it* if it has the wording, expiry, entry time and line-up that their board showed, and has had just as many changes, counting those that have come due.

These limits apply to every rule below:
- **The proofs are about the server,** apart from the expiry that a dialog offers. What the page shows and sends, and the reasons that it gives for a refusal, are only tested.
- **They take the server's clock to be right now,** though it may have run fast before, with the results that Limits gives. One that's set back lets the desk hours be changed for the minutes that it repeats.
- **They take it that Stet's store and sign-in work.** Where something "succeeds", the editor is signed in, and any wording is within 200 characters.
- **Two jobs that they rely on are only tested:** turning UK times and dates into minutes, and telling which text is invisible or which names are alike. Only common look-alikes are caught.

| Rule | What's proved | Where the proof stops |
|-|-|-|
| The board shows every slot that will go stale, and for how long | Each slot that's in use, or is retired with stale minutes to come, is listed once, with its wording and what's lined up. It's flagged just when it's stale now, or will be before the desk has emptied and someone is back, counting what's lined up. Its stale time counts those minutes, and the earlier part of any present spell. If nobody changes anything, the forecast comes true, even after the clock ran fast | The slots' order, and who is named as last out and next in, are only tested |
| Stale time is never erased | Replacing, confirming, taking down, undoing, lining up, cancelling and going up each leave every past minute as stale as it was. No entry is ever changed or lost | Listing a slot's history is only tested |
| Replacing, confirming and taking down fail if a colleague or a lined-up change got there first | Each succeeds just when the slot is in use and as the editor saw it, any new expiry hasn't passed, any new wording is visible, and there's wording to confirm or take down. Each makes one entry, just as asked, and leaves what's lined up unless asked to cancel it. Putting the old words back doesn't hide a change | |
| Nobody confirms wording that they haven't seen, even after a restore | Whatever data a board came from, a confirmation or any other change that's sent from it is only saved if the slot has just the wording, expiry and line-up that it showed | That a dialog sends what it showed is only tested. If a restore loses a change, and anyone makes the same one again in the same minute, that goes unnoticed |
| A change is lined up or cancelled just as asked | Lining up succeeds just when the slot is in use and as the editor saw it, the start is still to come and free, fewer than ten are waiting, any expiry is after the start, and any wording is visible. Cancelling succeeds just when the slot is as they saw it and the change is still waiting. Neither makes an entry or disturbs another change | That a slot's changes are in order, and no two share a minute, is checked on every save |
| A change goes up in its minute | From then the slot has that change's wording, time and editor, and it can't be cancelled. A take-down that finds the slot empty makes no entry | That it stays up if the clock is then set back is only tested |
| An editor can undo only their own last change, for ten minutes | Undo is offered just when the slot's last change, counting what's lined up, is one that they made by hand, in this minute or the nine before, and isn't itself an undo. It then succeeds, unless the slot is retired or isn't as they saw it, or the earlier wording has expired or is invisible. No other undo is ever saved | |
| Undo puts back just what was there | It makes one entry, with the wording and expiry that the slot had just before the change, or empty if it was. What's lined up, and every other slot, is untouched | |
| Stale wording isn't confirmed by default | If the wording has expired when Confirm opens, no expiry is offered. Other wording that dates is offered one that's no earlier than its own, and lasts until someone is back, if anyone is due. An offer that's left alone stands for just that minute | Wording that expires while the dialog is open keeps its offer, with a warning. The page's time can be two seconds behind, or more in an outage |
| Entries are honest | Confirming never changes the words. No entry is backdated, already expired or under a colleague's account, apart from a change going up as it was lined up. No change is lined up for a minute that has come, or under a colleague's account | |
| No entry is in a colleague's name | The board gives the present name of whoever made the entry. Nobody is given a name that's invisible or like a colleague's | Two people who shared a name before this rule keep it, and a name that's been given up can be taken |
| Slots can be told apart | No slot is given a name that's invisible or like another's | |
| The chief's figures are the stale minutes | Each slot's stale time, its part with the desk empty and its part on each day count just the minutes in which it was stale. Only a retired slot with none is left out. The total stale time is the sum of the slots' | The review's dates, the number of spells, the longest spell, the other totals, and that no slot is listed twice are only tested |
| Only a chief sees the review | It's given to every chief and admin, and refused to editors | |
| Only a chief arranges slots or changes a colleague's hours | Nothing that an editor sends does either | That fair changes to slots and hours are accepted, and saved as asked, is only tested |
| Nobody can rewrite when the desk was empty | Nothing changes whether a past minute was staffed, or who was on the rota in it | That hours entered late count from the present minute is only tested |
| The board never waits for someone who is disabled | Disabling someone leaves them no hours to come | That they can't be given more is only tested |
| Nobody has two shifts at once | The search for an overlap finds one just when there is one, if no shift is over 25 hours | The rule itself is checked on every save |
| A crowded rota doesn't stall the desk | The search for an overlap looks only at shifts that end within about a day of the new one | How long a save or the board takes is only tested, on 100,000 shifts, by test/crowded_rota.py |

These rules aren't proved, but are checked on every save, which is refused if it breaks one:
- Each entry ends as the next begins. The proofs of the board's flags and forecasts, and of the chief's figures, rest on this.
- No shift is over 25 hours.
- A retired slot has no wording and nothing waiting.
- Only a chief sets someone else's name.

The first two are also checked on an earlier release's data, as the server starts.

These are only tested: a board that's cut off says so, text is drawn in order, no message covers a dialog's buttons, a visitor sees nothing, only a chief sees email addresses, and who may invite, disable or give roles.

Tests read back the figures and drawings, and cover the dialogs in small windows, the changes of the clocks, races, lost replies, crashes, restarts and restores. src/model.tests plays generated runs of days against the server, and compares the board and the review with a model that watches every hour. test/reading_order.py measures where Chromium draws each letter, beside names and wording in Arabic and Hebrew.

## Finding your way

- share/forecast.stet finds when a slot will be stale, and share/night.stet decides whether that's flagged. share/direction.stet keeps a name from reordering a sentence, so put every name through it, or through the view Name. The rest of share/ is about time.
- src/entries.stet and src/state.stet have the saved data and its rules, and src/access.stet says who may see what. The whole desk shares its rows, so its tables are private to the state module, and no row has an owner.
- src/going_up.stet works out what a saved slot has become by now, as its lined-up changes go up.
- src/meanings.stet says what the saved rows mean to a claim. src/coming_spells.stet, src/past_spells.stet and src/overlaps.stet find and add up the stale minutes, with their proofs.
- src/board, wording, line_ups, history, rota, review and slots are what the page calls, each with its tests beside it. Undo is in src/wording.stet, and its tests are in src/undo.tests.
- site/src/ has a file for each screen. Its freshness.stet tells when the board is out of date, and messages.stet places Stet's own notices.

The page uses Stet's look, data table, sortable list, dialogs, notices, tabs, toasts, tooltips and icons. The board and the rota are lists of timelines, and not data tables, since their rows share one time axis and have a fixed order. A slot's waiting changes are a short list inside its row, always in the order that they start. Undo is a button on its row, and not a toast's, since it has to outlast a reload and go as soon as the slot changes. Times are written out in place of widgets/relative_time, since a handover needs the exact UK time. Stet has no part for charts here, so those are drawn with CSS.

## Putting it online
Stet's pages are experimental, and `stet doc KNOWN.pages` lists their known bugs.

For a hosting service, run `stet release --verify --target x86_64-linux-gnu` and then `stet deploy docker`, which adds a Dockerfile and out/backup. Ship everything in out/, and give it these settings. `stet doc DEPLOY BACKUPS` has the rest.
- HOST=0.0.0.0 serves other machines, and PORT is 8080 by default. HOSTS lists the names that people call it by, separated by commas, such as notes.example.com or a router's nas.lan or nas.fritz.box. The server refuses any other, apart from an address or a local name such as localhost.
- STET_BEHIND_PROXY=https says that a proxy in front of it handles TLS. With no proxy, as on a local network, set it to `none`. Passwords and cookies then travel unencrypted.
- DATA is the folder that it saves in, which has to be on a disk that lasts. After the first start, set DATA_THERE=1, so that it won't start empty if that disk is missing. Back it up with `out/backup --from FOLDER --to NEW_FOLDER`, and never with cp.
- ADMIN_EMAIL and ADMIN_PASSWORD add an admin. Use an address that's yours, since its mail can reset the password. If no admin can sign in, a new address adds another.
- SMTP is the mail relay's HOST:PORT, and SMTP_LOGIN is user:password@HOST if it needs a login. MAIL_FROM is the sender's address, and SITE_URL is where a mail's links lead.
