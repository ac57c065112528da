# Parts That Make a Set

A lingerie factory's sewing board. A supervisor enters bundles of cut cups, bands and straps. They also enter customers' orders. Sewers claim the bundle that does the most for the order that's due first, or else the one that would complete the most sets, and finish it with a count of good pieces. The board shows the sets that are ready in each size and dye lot, and what each is short of, and each order shows how far along it is, and which lots and bundles went into it. Releasing sets to assembly, for an order or for stock, gives a pick list, which says how many pieces to take from which bundle.

    ADMIN_EMAIL=you@example.com ADMIN_PASSWORD=a-long-password stet run --watch

That needs Node 22.15 or later. Open http://127.0.0.1:8081, sign in, add a dye lot, and invite people. Each chooses a password by a mailed link, and `stet run` prints that mail. The server starts with no settings too, but nobody can sign in until it has been given an admin. Admins give roles, and can demote or disable each other. That withdraws the invitations which that person could no longer send. But an invitation that an earlier version saved has no known sender, so it stands. After upgrading, look through People for those, and delete any that you don't want.

NOTES.md has the rules.

## What's proved and what's tested
Proved for every change that the app can save, and checked again as it's saved:
- A release has two cups, one band and two straps for each set, all from bundles of its own size and dye lot.
- No piece is in two releases. What's proved is that a bundle's count of released pieces is just what the releases hold from it. That this is no more than its good pieces is checked on every save.
- A release keeps all of its pieces until it's taken back, and holds none after that. It's never erased, or edited in any other way.
- A bundle has one sewer, who claimed it themselves. Only they finish it, and only they or a supervisor put it back or recount it.
- Once a supervisor or an admin has changed a bundle's count, no sewer changes it. A recount that leaves the count as it was doesn't lock it.
- A finished bundle records the latest change to its count: who made it, their role then, the time and the count before. Earlier changes aren't kept.
- A bundle's cut never changes, and its number is never used again. A closed lot takes no new bundles.
- Only a supervisor enters or removes a bundle, changes a dye lot, or makes or takes back a release. Only an admin takes back one that's 24 hours old or more, by the server's clock.
- Only a supervisor enters, changes or cancels an order. None is erased, its customer and shade never change, and once it's cancelled it stays so, with the same date, sizes and sets wanted.
- An order never has more sets released than it wants in any size. Its count of released sets is just those in its releases that haven't been taken back.
- A release is only made for an order that has its lot's shade and isn't cancelled.

Proved of the server's answers, whatever bundles are saved:
- Each size's counts of finished, claimed and waiting pieces are what its bundles hold, and the board leaves out no size that has a set ready.
- A supervisor's release is accepted just when it asks for at least one set, and no more than the board would show as ready at that moment, and any order that it's for is open, has that shade and still needs that many of that size. It saves the size, lot, number and order that were asked for.
- The board recommends a bundle whenever one is waiting. No other waiting bundle serves a higher-ranked order. Of those that serve the same order, or no order, none would add more sets. That counts the bundles being sewn as finished and all good.
- A sewer's queue has every waiting bundle and no other, each with the sets that it adds and the order that it serves, in the order that NOTES.md gives. With no open order, none serves one, and no waiting bundle would add more sets than the recommended one.
- Each size that's shown for an open order has its true sets released, ready, on the way, waiting and to cut, which add up to the number wanted. Counted that way, no set goes to two orders, and none is held back from an order that needs it.
- An order's list of releases has every release that was made for it, once, and no other, newest first. Each has its true time, size, lot's code and sets, and says whether it was taken back. In each size, those that weren't add up to the order's saved count of released sets, unless another version of the app has changed that count.
- A line of that list names its finished bundle's sewer to that sewer and the supervisors, and to nobody else. Which lines a release has there is only tested.
- Claiming a bundle is accepted just when it's waiting. Finishing one is accepted just when the caller is sewing the bundle and counts no more than were cut, and it saves that count.
- Disabling someone leaves them sewing no bundle. Those that they held are waiting, the reply lists just those, and no other bundle changes. Enabling someone changes no bundle. It's Stet's sign-in that refuses a claim that arrives after the disabling, which is only tested.
- Disabling someone takes every invitation that's recorded as theirs off the record. Changing their role does that to those that the new role couldn't send. Any other invitation to someone else stays as it was. That the right sender is recorded, and that the invitee's account and link go too, is only tested.
- No finish or recount leaves a bundle with more good pieces than were cut, or fewer than have been released.
- For any counts of pieces, the number of sets is the most that they make, and the shortage is just what would use them all up.

The proofs have these limits:
- They trust Stet's store and sign-in, and stop at the server's answer. What the page does with it is only tested.
- Wherever a rule above depends on two shades matching, the matching itself is only tested.
- They say nothing of a call that stops with an internal error, which saves nothing. Only making a release is proved not to, apart from the store's own checks and a count past 2^56.
- Data that another version of the app saved is checked at a start, but its orders aren't.

Checked at run time:
- Whatever saves a bundle, its released pieces are no more than its good ones, and those are no more than were cut.
- Only a supervisor sets someone else's name.
- Nobody accepts an invitation whose recorded sender is disabled, or has a role that couldn't send it.

Only tested:
- That the other calls are accepted when they should be, and do what was asked. That a release takes the oldest pieces first, and that its pick list, and its order's list of releases, name them. Which counts go into "on the way" and "short of", which sizes are shown with no set ready, and that nothing is listed twice. In generated shifts, four people compare all of that with a model that handles single pieces (src/shifts.tests and src/model.tests).
- That an order is saved as it was typed, and within its limits. That the lists of orders and of an order's sizes are complete and in order, each order's status and totals, the figures shown for a filled or cancelled order, the board's counts of orders, and the orders that the release form offers. The generated shifts compare most of that with the model too.
- Who may see what. A finished bundle's ticket is proved to give its sewer's name and its latest recount only to that sewer or a supervisor, but it's only tested that a query for tickets knows who is a supervisor, and that no other reply or refusal gives those away. Everyone sees who is sewing it at the time.
- Simultaneous claims, releases, take-backs, recounts, removals, disablings, acceptances and changes to orders, and lost replies, crashes and restarts.
- Accounts and searches, and everything on the page, including its filter of the queue by part, which bundle a press claims and when it's stopped, which orders are late, the release form's warning, which tickets it prints, and where each link leads.

Run `stet prove --thorough` and `stet test --thorough --scripts` for all of that. One script needs Python 3, and another makes a release, so that a change can't break that unseen.

## Reading the code
Start at src/state.stet, which has the data, and then src/rules.stet and src/access.stet. share/sets.stet and share/tally.stet have the arithmetic, src/picking.stet makes a release, and src/planning.stet shares the sets among the orders. The claims about counts are written in the terms of src/piles.stet, src/shares.stet and src/ranking.stet. The screens are in site/src/, and most of their tests are src/*_screen.tests. After changing a saved type, run `stet accept`.

The page uses Stet's look, data tables, dialogs, toasts, icons and avatars. It leaves out extra/sortable, since the queue's order is worked out and not dragged. It also leaves out the combobox and tabs: a plain select holds the few dye lots that are open or the orders that need one size, the browser's own list suggests an order's shade (a combobox's would make that form's tests need Chromium), and the choice of part is a filter with no panels. An order's releases are cards, and not a data table or a tree, since each has its own pick list, which is always open and is never sorted or selected from.

## Putting it online
Stet's pages are experimental, and `stet doc KNOWN.pages` lists their known bugs.

For a hosting service, run `stet release --verify --target x86_64-linux-gnu` and then `stet deploy docker`, which adds a Dockerfile and out/backup. Ship everything in out/, and give it the settings below. `stet doc DEPLOY BACKUPS` has the rest.
- HOST=0.0.0.0 serves other machines, and PORT is 8080 by default. HOSTS lists the names that people call it by, separated by commas, such as notes.example.com or a router's nas.lan or nas.fritz.box. The server refuses any other, apart from an address or a local name such as localhost.
- STET_BEHIND_PROXY=https says that a proxy in front of it handles TLS. With no proxy, as on a local network, set it to `none`. Passwords and cookies then travel unencrypted.
- DATA is the folder that it saves in, which has to be on a disk that lasts. After the first start, set DATA_THERE=1, so that it won't start empty if that disk is missing. Back it up with `out/backup --from FOLDER --to NEW_FOLDER`, and never with cp.
- ADMIN_EMAIL and ADMIN_PASSWORD add an admin. Use an address that's yours, since its mail can reset the password. If no admin can sign in, a new address adds another.
- SMTP is the mail relay's HOST:PORT, and SMTP_LOGIN is user:password@HOST if it needs a login. MAIL_FROM is the sender's address, and SITE_URL is where a mail's links lead.

Some copies of Stet lack the programs that `--verify` and `stet deploy` run. There the release is made but says "not verified", and `stet deploy` says that stet-service-files or stet-backup "isn't beside this stet". This app has only been built with such a copy, so the Dockerfile and out/backup are untried. Before you rely on a backup, run slow/online.py with a whole Stet. It follows these steps in a clean clone, and starts a server on the backup.
