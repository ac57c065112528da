# Reviews

## 2027-01-09, of 351a0c2
I found four bugs. None loses data, puts a piece in two releases, or shows anyone what's private.

### Bugs, worst first
1. **A Turkish shade doesn't match itself in capitals, so an order asks for sets that are already made.**
   - Input: add lot K-1 with the shade "Kırmızı" (red), and finish 10 cups, 5 bands and 10 straps of 34B in it. Enter an order for 5 of 34B in "KIRMIZI", which is that word in capitals. "Siyah" and "SİYAH" (black) do the same.
   - Right answer: 5 ready and 0 to cut. NOTES.md says that shades match whatever their case.
   - What it did: 0 ready and 5 to cut, with no warning. The release is refused with "Order 1 is for KIRMIZI, which isn't K-1's shade." An order's shade can't be changed afterward.
2. **Three searches say "No results" for the very words that a row shows.**
   - Input: fill order 1 with release 1, from lot R-1, "Rose". Search the filled orders for "Order 1", the releases for "Release 1" or "Rose", or the bundles for "Rose".
   - Right answer: the rows that read so. The app names them "Order 1" and "Release 1" everywhere, and someone who is tracing a complaint would conclude that there's no such record.
   - What it did: "No results" each time. A bare "1" finds the release.
3. **A ticket that's about to be printed keeps a shade that has been corrected.**
   - Input: enter bundles in lot R-2, "Rose", and stay on that screen. Someone changes R-2's shade to "Navy".
   - Right answer: the tickets under "Just entered" say Navy, as the size's screen and the order's list then do. They're what "Print tickets" prints, to be tied to the bundles.
   - What it did: they still said "R-2 Rose" a minute later.
4. **On a phone, a long lot code makes its shade hard to read.**
   - Input: a lot WW-2027-01-09-AB (16 characters, the limit), "Champagne", with a bundle being sewn. Its sewer opens the board and My sewing at 360 pixels wide.
   - Right answer: the whole shade can be read, as in an order's list of releases.
   - What it did: the ticket cuts off the end of the word, and "At the machines" prints it one letter to a line.

### For the owner to decide
Each of these follows NOTES.md or looks deliberate, but could hurt someone. I saw each happen.
- **Should a supervisor's recount that agrees with the sewer lock the count?** A sewer finishes 20 good of 40, and a supervisor recounts 20. The sewer can then raise it to 40, and again change it to 39. Only the latest recount is kept, so the bundle says "from 40", and nothing shows that it was ever 20.
- **Should an order warn that no lot has its shade or size?** With 5 sets ready of "Off-white" 34DD, an order for "Off white", or for 34E, just says 5 to cut. Correcting its shade means cancelling it and entering another.
- **Should a release remember its shade?** Release Rose sets for a Rose order, and then rename the lot's shade to Navy. The order's list says that it got "R-1 Navy", and nothing says that the lot was edited.
- **Should two people be allowed the same name?** With two sewers called Maria, every line of an order says "sewn by Maria". A supervisor can't tell who sewed what, and neither can be renamed.
- **Should the first press of "Claim this bundle" be refused long after the recommendation changed?** Someone else claims the recommended bundle, and the screen shows the next for 30 minutes. Pressing gives "That wasn't saved, because this has changed since you opened it", and a second press works. On a busy floor, that's most claims from a screen that was left open.
- **Should an upgrade put back the bundles that an earlier version left with a disabled person?** With data from aea4433, they still count as on the way, which took 2 sets off an order's "to cut". The board lists them under that person's name, and doesn't say that they're disabled.

### What else I tried, and found right
- **On the built server:** a visitor, a sewer on another's bundle, a supervisor inviting a pending admin again, a repeated release, and two admins demoting each other at once, 40 times. Three `kill -9`s during simultaneous releases and take-backs lost nothing that was answered, and the order, its list and the bundle still agreed. It opened data from before there were orders.
- **Large input:** a release from 9,000 bundles, its take-back, and disabling someone who held 9,000 each took under 0.1 s. With 90,000 bundles waiting, a sewer's queue took 0.6 s.
- **In Chromium:** double clicks and double taps, nine more windows at once, 13 screens at phone and tablet widths, and printing 150 tickets and a pick list from dark mode.
- **In scenes:** long outages during a release and an entry, a restart under an open form, five pairs of simultaneous edits to an order, a lot closed or renamed under a form, a demotion and a disabling with screens open, reloads with counts typed, odd numbers, dates and addresses, and pages past the end.

## 2027-01-09, of b954a11
A second review, of what the first didn't try. I found four more bugs, and the first of them keeps the app from going online. None loses saved data or miscounts a piece. The code hasn't changed since the first review, so its four still stand.

### Bugs, worst first
1. **The app can't be released, so README.md's steps for putting it online fail.**
   - Input: in a clean clone, run `stet release --verify --target x86_64-linux-gnu`, as README.md says.
   - Right answer: a release in out/, from which `stet deploy docker` makes the Dockerfile and out/backup.
   - What it did: "FAILED: 3 errors. Nothing was built." They're unproved guards, at lines 24, 36 and 72 of src/sewing.stet. A plain `stet release` fails in the same way, and `stet deploy docker` then refuses. `stet prove --thorough` passes in the same clone, and the gate doesn't build a release, so it doesn't notice.
2. **The release form refuses a count that's written as the app writes it.**
   - Input: with the screen showing "1,200" sets ready, type "1,000" in "Sets to release". Digits from an Arabic or a Japanese keyboard, "١٢" or "１２", do the same.
   - Right answer: the sets are released. The form for entering bundles reads all three, and a recount accepts "2,300".
   - What it did: "Enter how many sets to release, from 1 up", which doesn't say what's wrong. "1000" is needed.
3. **A name in Arabic letters scrambles its line on the board.**
   - Input: a sewer named "مريم" claims 12 cups of 34B. Look at "At the machines".
   - Right answer: the name, and then "12 cups · 34B", as for anyone else.
   - What it did: from left to right it draws "12", a colon, the name, and "cups · 34B". So the name comes between the count and its part.
4. **Sorting the queue by size puts 34A before 34AA.**
   - Input: with bundles of both waiting, press "Size" under "Also waiting".
   - Right answer: 34AA first, since it's the smaller, as the board has them.
   - What it did: 34A, 34AA, 34DD.

The first review's bug 2 is in a fourth search too. The queue gives "No results" for "Bundle 3", which is what its row says on a phone.

### For the owner to decide
Each of these follows NOTES.md or looks deliberate, but could hurt someone. I saw each happen.
- **Should a new lot be sewn one part at a time?** Enter 20 bundles of 24 cups, then 20 of 12 bands, then 20 of 24 straps, in one size, and follow the recommendation. It hands out all 20 bundles of cups first, so the first set is ready after 22 bundles, where 3 would do. An order for all 240 sets changes nothing. Entered together, the same bundles give a set after 3. But one entry of 20 bundles of each part, with 20 pieces in each, takes 12.
- **Should sets that an order doesn't need decide what's sewn for it?** An order wants 1 of 34B and 40 of 36C, and only the bands are waiting: 50 of 34B and 40 of 36C. The 34B bundle is recommended for that order, as adding 50 sets, though it gives the order 1 and the other gives it 40. That's the rule that was asked for, but README.md begins by saying that sewers get the bundle that "does the most for the order".
- **Should disabling someone end the invitations that they sent?** An admin invites a second address of their own as an admin, and is then disabled. The link still works, and with it they disabled the admin who had removed them. People shows "Invited", but not by whom. "Make admin" also takes one press, with no question, and it's next to "Disable".
- **Should a bundle be found by its number?** With 1,980 bundles in lot R-2041, a search of the bundles for "41" matches them all, by the lot's code. They're newest first, so bundle 41 is on page 78 of 80. "Bundle 41" and "#41" find nothing.
- **Should "Print tickets" print each ticket once?** Enter 34B and print, and then enter 36C. What's offered for printing now has the 34B tickets again, so two bundles could be given one number. But a reload, or a link and Back, drops them all, and an entry's tickets, up to 150, can then only be printed one at a time.
- **Should these two forms keep what's typed?** Type an order of two or more sizes, look at Dye lots to check its shade, and press Back. The form is empty, though with one size it's kept. And a recount that's open on the Bundles screen closes if an entry of 27 bundles pushes its row off the page. Both quote the typing in a notice, and it has to be typed again.
- **Should People say that an invitation couldn't be mailed?** The relay refused the address, and the server gave up. Only its log says so, and the person stays "Invited".

### What else I tried, and found right
- **Running it:** a second server on the same data, a journal cut short, and the version from before orders on today's data. Each refuses to start, and says why. Signing in and claiming work over plain HTTP by a local name. I couldn't try out/backup, because of bug 1.
- **Accounts:** ADMIN_EMAIL set to a sewer's, an invitee's or a disabled admin's address, an old session or link after its owner is enabled again, odd addresses, 1,200 people, and a session that expires under a form. Invitations made while the relay was down arrived after a restart, with a refused one among them.
- **Load:** 100 sewers each fetched a queue of 1,980 bundles every second, with 40 orders open. No fetch took over 0.15 s, and no claim over 0.02 s.
- **The page:** ten screens at 320 pixels, due dates in six time zones, a hidden board at midnight, printing an order of 70 releases, changing lots between entries, two recuts in a row, Back with counts typed in three bundles, and a bundle finished or claimed while a question about it was open.
