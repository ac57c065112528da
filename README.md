# Parts That Make a Set

This is the sewing board for a lingerie factory. A bra is assembled from a set of two cups, one band and two straps, which must share a size and a dye lot. The board helps the floor to sew parts that match, and says how many sets are ready.

A supervisor enters the bundles of cut parts, and the customers' orders. A sewer claims a bundle, and finishes it with a count of good pieces. The supervisor then releases sets to assembly, for an order or for stock, and gets a pick list, which says how many pieces to take from which bundle.

The board recommends a bundle for the earliest-due order that a waiting bundle can help. Among the bundles for that order, it picks the one that would add the most sets. That counts sets beyond what the order needs, so it isn't always the bundle that brings the order closest to being filled. If no bundle can help an order, it picks the one that would add the most sets of all.

## Trying it
You need Stet, and Node 22.15 or later. In this folder, start the server:

    ADMIN_EMAIL=you@example.com ADMIN_PASSWORD=a-long-password stet run --watch

An admin can do everyone's job, so you can follow this example by yourself. It begins on an empty floor.

1. Open http://127.0.0.1:8081, and sign in with that address and password.
2. Go to **Dye lots**. Type the code `R-1` and the shade `Rose`, and press **Add dye lot**.
3. Go to **Bundles**, and press **Enter bundles**. Choose the lot R-1, and type the size `34B`, with `20` cups, `10` bands and `20` straps. Press **Enter bundles**, and you get the tickets for bundles 1, 2 and 3.
4. Go to **Orders**, and press **Enter an order**. Type the customer `Iris`, the shade `Rose`, any due date, the size `34B` and `6` sets. Press **Enter order**. Order 1 has 6 sets wanted, and 6 waiting.
5. Go to **My sewing**, which recommends bundle 1, and press **Claim this bundle**. Suppose that three cups were spoiled: type `17`, and press **Finish**.
6. In the same way, claim bundle 2 and finish it with `10` bands, and then claim bundle 3 and finish it with `20` straps.
7. Go to **Board**. It shows 8 sets ready, and says that 34B is short of 3 cups.
8. Go to **Releases**, and press **Release…**. The form begins with order 1 and 6 sets. Press **Release**, and you get this pick list:

       6 sets of 34B
       R-1 Rose
       For order 1, Iris
       12 cups from bundle 1
       6 bands from bundle 2
       12 straps from bundle 3

Order 1 is now filled, and the board has 2 sets left.

To add sewers and supervisors, invite them from **People**. Each chooses a password by a mailed link, and `stet run` prints that mail. NOTES.md has the rules, including what each role may do.

## Limits that you may meet
- **A new lot whose parts are entered apart is sewn one part at a time,** so its first set comes late. Enter the three parts together, with counts in a set's proportions, or have sewers choose different parts on My sewing.
- **An order doesn't warn that no lot has its shade.** It just shows every set as still to cut, so choose a shade that the form suggests. An order's shade can't be changed, so cancel one that's wrong and enter it again.
- **A supervisor's recount that agrees locks nothing,** and the sewer can still change the count. To lock it, save a different count, and then the right one.
- **"Just entered" offers printed tickets again, keeps an old shade, and is lost on a reload.** Print after each entry, and then reload. A bundle's own screen prints its ticket again, with the lot's present shade.
- **The release form refuses "1,000".** Type 1000, in the digits 0 to 9.
- **Only the server's log says that an invitation couldn't be mailed.** If someone stays "Invited", check the log and their address, and invite them again.
- **Editing a lot's shade also changes how its past releases read,** and nothing shows the edit. For different fabric, add a new lot.
- **Two forms can lose what's typed.** A new order of several sizes is lost if you leave its screen, so look things up in another tab. A recount on Bundles closes if new bundles push its row off the page, so recount on the bundle's own screen.
- **"Make admin" takes one press, and asks no question.** Give the old role back if you press it by mistake.
- **A few things are drawn badly.** On a phone, a very long lot code squeezes its shade. A name in Arabic letters scrambles its line under "At the machines". Sorting the queue by size puts 34A before 34AA.

## What's proved and what's tested
What's proved holds for every input, and what's tested holds for the cases that were tried. The proofs are about the server, and trust Stet's store and sign-in. **Everything on the page is only tested,** including which bundle a press claims, which orders are late, the release form's warning, and which tickets are printed. So are accounts and searches, and what happens with simultaneous calls, lost replies, crashes and restarts.

### A release has whole, matching sets
It's proved that:
- A release has two cups, one band and two straps for each set, all from bundles of its own size and dye lot.
- A bundle's count of released pieces is just what the releases hold from it. Every save checks that this is no more than its good pieces, and together those keep a piece out of two releases.
- A supervisor's release is accepted just when it asks for one set or more, that many are ready, and any order that it's for is open, has that shade and still needs them. It saves the size, lot, number and order that were asked for.
- A release is never erased or edited. It keeps its pieces until it's taken back, and holds none after that.

It's only tested that a release takes the oldest pieces first, and that its pick list names them.

### The board's figures are true
It's proved that:
- Each size's finished, claimed and waiting pieces are what its bundles hold, and no size that has a set ready is left out.
- The sets that are ready are the most that the finished pieces make. For any pieces, the shortage is just what would use them all up.
- No finish or recount leaves a bundle with more good pieces than were cut, or fewer than have been released. Its cut never changes, its number is never used again, and a closed lot takes no new bundles.

It's only tested which pieces go into "on the way" and "short of", which sizes are shown with no set ready, and that nothing is listed twice.

### Sewers are sent to the right bundle
It's proved that:
- The board recommends a bundle whenever one is waiting. No other serves a higher-ranked order, and of those that serve the same order, or no order, none would add more sets. That counts the bundles being sewn as finished and all good.
- A sewer's queue has every waiting bundle and no other, with the sets that it adds and the order that it serves, in the order that NOTES.md gives.
- A claim is accepted just when the bundle is waiting, and a bundle has one sewer, who claimed it. A finish is accepted just when it's that sewer's and counts no more than were cut, and it saves that count.

### An order gets what it wants, and no more
It's proved that:
- An order never has more sets released than it wants in any size, and its count is just the sets in its releases that haven't been taken back.
- Each size that's shown for an open order has its true sets released, ready, on the way, waiting and to cut, which add up to the number wanted. Counted that way, no set goes to two orders, and none is held back from an order that needs it.
- An order's list has every release that was made for it, once, and no other, newest first. Each has its true time, size, lot's code and sets, and says whether it was taken back. Those that weren't add up to the order's count, unless another version of the app has changed that.
- No order is erased, its customer and shade never change, and a cancelled one stays cancelled, with the same date, sizes and sets wanted.

Whether two shades match is only tested, here and in the sections above. So are that an order is saved as it was typed and within its limits, that the lists of orders and of their sizes are complete and in order, an order's status and totals, the figures of one that's filled or cancelled, the board's counts of orders, which lines a release has in an order's list, and the orders that the release form offers.

### People do only what their role allows
An admin counts as a supervisor here. It's proved that:
- Only a supervisor enters or removes a bundle, changes a dye lot, enters, changes or cancels an order, or makes or takes back a release. Only an admin takes back one that's 24 hours old or more.
- Only a bundle's sewer finishes it, and only they or a supervisor put it back or recount it. Once a supervisor has changed its count, no sewer does. The bundle records the latest change to its count, but not earlier ones.
- Disabling someone puts back the bundles that they're sewing, lists just those, and changes no other. Enabling someone changes none.
- Disabling someone takes every invitation that's recorded as theirs off the record, and a change of role does so for those that the new role couldn't send. Any other invitation to someone else stays as it was.

Every save checks that only a supervisor sets someone else's name, and that nobody accepts an invitation whose recorded sender could no longer send it. It's only tested that the right sender is recorded, that a withdrawn invitation's account and link go too, and that a claim which arrives after its sewer's disabling is refused.

### A sewer's work stays private
It's proved that an order's list names a finished bundle's sewer to that sewer and the supervisors, and to nobody else. A finished bundle's ticket is proved to give its sewer and its latest recount only to them too, but it's only tested that a query for tickets knows who is a supervisor. It's also only tested that no other reply or refusal gives those away, or anyone's email address.

### What the proofs leave out
They don't say that any other call is accepted when it should be, or does what was asked. For that, four people play generated shifts, whose answers are compared with a model that handles single pieces.

They say nothing of a call that stops with an internal error, which saves nothing. Only making a release is proved not to, apart from the store's own checks and a count past 2^56. Data that another version of the app saved is checked at a start, but its orders aren't.

To run the proofs and the tests, use `stet prove --thorough` and then `stet test --thorough --scripts`. One script needs Python 3, and another builds the app for deployment, so that a change can't break that unseen.

## Reading the code
The server is in src/, the page is in site/src/, and share/ has the code that both use, such as the arithmetic of sets.

| To see | Read |
|-|-|
| What's saved, and the rules that every save follows | src/state.stet and src/rules.stet |
| Who may see and do what | src/access.stet and src/roles.stet |
| The calls that the page makes | The modules that src/routes.stet adds |
| How bundles are listed and changed | src/bundle_lists.stet and src/bundle_changes.stet |
| How a release is made, and counted toward an order | src/picking.stet and src/saved_orders.stet |
| How sets are shared among orders, and what's sewn next | src/planning.stet and src/ranking.stet |
| What becomes of an invitation | src/invitations.stet |
| What a search finds | share/searching.stet |
| The terms that the claims are written in | src/bundle_specs.stet, src/order_specs.stet and src/plan_specs.stet |
| The generated shifts, and their model | src/shifts.tests and src/model.tests |
| The helpers that tests share | src/account_helpers.tests, src/floor_helpers.tests and test/helpers/ |

The page uses Stet's look, data tables, dialogs, toasts, icons and avatars. It leaves out extra/sortable, since the queue's order is worked out and not dragged. It also leaves out the combobox and tabs: a plain select holds the few dye lots that are open or the orders that need one size, the browser's own list suggests an order's shade (a combobox's would make that form's tests need Chromium), and the choice of part is a filter with no panels. An order's releases are cards, and not a data table or a tree, since each has its own pick list, which is always open and is never sorted or selected from.

## Putting it online
Stet's pages are experimental.

For a hosting service, run `stet release --verify --target x86_64-linux-gnu` and then `stet deploy docker`, which adds a Dockerfile and out/backup. Ship everything in out/, and give it the settings below. `stet doc DEPLOY BACKUPS` has the rest.
- HOST=0.0.0.0 serves other machines, and PORT is 8080 by default. HOSTS lists the names that people call it by, separated by commas, such as notes.example.com or a router's nas.lan or nas.fritz.box. The server refuses any other, apart from an address or a local name such as localhost.
- STET_BEHIND_PROXY=https says that a proxy in front of it handles TLS. With no proxy, as on a local network, set it to `none`. Passwords and cookies then travel unencrypted.
- DATA is the folder that it saves in, which has to be on a disk that lasts. After the first start, set DATA_THERE=1, so that it won't start empty if that disk is missing. Back it up with `out/backup --from FOLDER --to NEW_FOLDER`, and never with cp.
- ADMIN_EMAIL and ADMIN_PASSWORD add an admin. Use an address that's yours, since its mail can reset the password. If no admin can sign in, a new address adds another.
- SMTP is the mail relay's HOST:PORT, and SMTP_LOGIN is user:password@HOST if it needs a login. MAIL_FROM is the sender's address, and SITE_URL is where a mail's links lead.

Some copies of Stet lack the programs that `--verify` and `stet deploy` run. There the build is made but says "not verified", and `stet deploy` says that stet-service-files or stet-backup "isn't beside this stet". This app has only been built with such a copy, so the Dockerfile and out/backup are untried. Before you rely on a backup, run slow/online.py with a whole Stet. It follows these steps in a clean clone, and starts a server on the backup.

After upgrading from an earlier version, check two things. An invitation that was saved before senders were recorded stands even if its sender is disabled or demoted, so look through People, and delete any that you don't want. And a bundle that an earlier version left with a disabled person stays claimed until a supervisor puts it back.
