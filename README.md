# Still True at Breakfast

A watch board for a broadcaster's homepage. Editors record what each slot says and when that stops being true, and enter their desk hours. The board shows whoever is leaving every slot that will go stale before anyone is back, and for how long, so that they can replace the wording or confirm that it will last. The chief reviews the stale hours by slot. The app keeps a record of the homepage, and doesn't publish to it.

## Starting it

    ADMIN_EMAIL=you@example.com ADMIN_PASSWORD=a-long-password stet run --watch

Open http://127.0.0.1:8081 and sign in. Add the homepage's slots under Slots, enter your Desk hours, and invite editors and a chief under People. `stet run` prints their invitations in place of mailing them. Admins give out roles, and can demote or disable each other.

    stet prove --thorough              # proves the claims
    stet test --thorough --scripts     # needs Node 22.15 or later, and Chromium
    stet accept                        # records the saved types, after they change

[NOTES.md](NOTES.md) has the rules, who may do what, and the open questions.

## What's proved, and what's only tested

| Rule | How we know |
|-|-|
| A slot is flagged if, and only if, it expires before the next staffed minute | Proved for any list of shifts, and so is that unflagged wording lasts until someone is back. Fetching the shifts and the slots, and how long a slot will be stale, are only tested |
| Replacing, confirming or taking down wording never erases stale time | Proved: each minute that has gone by stays as stale as it was, and no mutation changes or loses an entry. Adding those minutes up for the review is only tested |
| Confirming fails if a colleague has since replaced the wording | Proved: it succeeds just when it's for the slot's latest entry, that has wording, and the new expiry hasn't passed. That the page sends the entry which the editor saw is only tested |
| Confirming keeps the words. No entry is backdated, in a colleague's name or already expired | Proved for every mutation |
| Only a chief arranges slots or changes a colleague's hours, and worked hours stay on the rota | Proved for every mutation |
| Nobody has two shifts at once, and a retired slot has no wording | Checked on every save, and tested |
| A disabled editor's coming hours leave the rota | Tested |
| A visitor sees nothing, and only a chief sees the review and email addresses | Tested |

Nothing about the page is proved, and nor is turning UK times into minutes. Tests read back the figures and drawings, and cover the changes of the clocks, races, lost replies, crashes and restarts.

## Finding your way

- share/night.stet decides what's flagged. The rest of share/ is about time.
- src/entries.stet and src/state.stet have the saved data and its rules, and src/access.stet says who may see what. The whole desk shares its rows, so its tables are private to the state module, and no row has an owner.
- src/board, wording, history, rota, review and slots are what the page calls, each with its tests beside it.
- site/src/ has a file for each screen.

The page uses Stet's look, data table, sortable list, dialogs, tabs, toasts, tooltips and icons. The board and the rota are lists of timelines, and not data tables, since their rows share one time axis and have a fixed order. Times are written out in place of widgets/relative_time, since a handover needs the exact UK time. Stet has no part for charts here, so those are drawn with CSS.

## Putting it online
Stet's pages are experimental, and `stet doc KNOWN.pages` lists their known bugs.

For a hosting service, run `stet release --verify --target x86_64-linux-gnu` and then `stet deploy docker`, which adds a Dockerfile and out/backup. Ship everything in out/, and give it these settings. `stet doc DEPLOY BACKUPS` has the rest.
- HOST=0.0.0.0 serves other machines, and PORT is 8080 by default. HOSTS lists the names that people call it by, separated by commas, such as notes.example.com or a router's nas.lan or nas.fritz.box. The server refuses any other, apart from an address or a local name such as localhost.
- STET_BEHIND_PROXY=https says that a proxy in front of it handles TLS. With no proxy, as on a local network, set it to `none`. Passwords and cookies then travel unencrypted.
- DATA is the folder that it saves in, which has to be on a disk that lasts. After the first start, set DATA_THERE=1, so that it won't start empty if that disk is missing. Back it up with `out/backup --from FOLDER --to NEW_FOLDER`, and never with cp.
- ADMIN_EMAIL and ADMIN_PASSWORD add an admin. Use an address that's yours, since its mail can reset the password. If no admin can sign in, a new address adds another.
- SMTP is the mail relay's HOST:PORT, and SMTP_LOGIN is user:password@HOST if it needs a login. MAIL_FROM is the sender's address, and SITE_URL is where a mail's links lead.
