# Reviews

## 2027-01-09, of 351a0c2
I found four bugs. None loses data, puts a piece in two releases, or shows anyone what's private.

### Bugs, worst first
1. **A Turkish shade doesn't match itself in capitals, so an order asks for sets that are already made.**
   - Input: add lot K-1 with the shade "Kırmızı" (red), and finish 10 cups, 5 bands and 10 straps of 34B in it. Enter an order for 5 of 34B in "KIRMIZI", which is that word in capitals. "Siyah" and "SİYAH" (black) do the same.
   - Right answer: 5 ready and 0 to cut. NOTES.md says that shades match whatever their case.
   - What it did: 0 ready and 5 to cut, with no warning. The release is refused with "Order 1 is for KIRMIZI, which isn't K-1's shade." An order's shade can't be changed afterward.
2. **Three searches say "No results" for the very words that a row shows.**
   - Input: fill order 1 with release 1, from lot R-1, "Rose". Search the filled orders for "Order 1", the releases for "Release 1" or "Rose", or the bundles for "Rose".
   - Right answer: the rows that read so. The app names them "Order 1" and "Release 1" everywhere, and someone who is tracing a complaint would conclude that there's no such record.
   - What it did: "No results" each time. A bare "1" finds the release.
3. **A ticket that's about to be printed keeps a shade that has been corrected.**
   - Input: enter bundles in lot R-2, "Rose", and stay on that screen. Someone changes R-2's shade to "Navy".
   - Right answer: the tickets under "Just entered" say Navy, as the size's screen and the order's list then do. They're what "Print tickets" prints, to be tied to the bundles.
   - What it did: they still said "R-2 Rose" a minute later.
4. **On a phone, a long lot code makes its shade hard to read.**
   - Input: a lot WW-2027-01-09-AB (16 characters, the limit), "Champagne", with a bundle being sewn. Its sewer opens the board and My sewing at 360 pixels wide.
   - Right answer: the whole shade can be read, as in an order's list of releases.
   - What it did: the ticket cuts off the end of the word, and "At the machines" prints it one letter to a line.

### For the owner to decide
Each of these follows NOTES.md or looks deliberate, but could hurt someone. I saw each happen.
- **Should a supervisor's recount that agrees with the sewer lock the count?** A sewer finishes 20 good of 40, and a supervisor recounts 20. The sewer can then raise it to 40, and again change it to 39. Only the latest recount is kept, so the bundle says "from 40", and nothing shows that it was ever 20.
- **Should an order warn that no lot has its shade or size?** With 5 sets ready of "Off-white" 34DD, an order for "Off white", or for 34E, just says 5 to cut. Correcting its shade means cancelling it and entering another.
- **Should a release remember its shade?** Release Rose sets for a Rose order, and then rename the lot's shade to Navy. The order's list says that it got "R-1 Navy", and nothing says that the lot was edited.
- **Should two people be allowed the same name?** With two sewers called Maria, every line of an order says "sewn by Maria". A supervisor can't tell who sewed what, and neither can be renamed.
- **Should the first press of "Claim this bundle" be refused long after the recommendation changed?** Someone else claims the recommended bundle, and the screen shows the next for 30 minutes. Pressing gives "That wasn't saved, because this has changed since you opened it", and a second press works. On a busy floor, that's most claims from a screen that was left open.
- **Should an upgrade put back the bundles that an earlier version left with a disabled person?** With data from aea4433, they still count as on the way, which took 2 sets off an order's "to cut". The board lists them under that person's name, and doesn't say that they're disabled.

### What else I tried, and found right
- **On the built server:** a visitor, a sewer on another's bundle, a supervisor inviting a pending admin again, a repeated release, and two admins demoting each other at once, 40 times. Three `kill -9`s during simultaneous releases and take-backs lost nothing that was answered, and the order, its list and the bundle still agreed. It opened data from before there were orders.
- **Large input:** a release from 9,000 bundles, its take-back, and disabling someone who held 9,000 each took under 0.1 s. With 90,000 bundles waiting, a sewer's queue took 0.6 s.
- **In Chromium:** double clicks and double taps, nine more windows at once, 13 screens at phone and tablet widths, and printing 150 tickets and a pick list from dark mode.
- **In scenes:** long outages during a release and an entry, a restart under an open form, five pairs of simultaneous edits to an order, a lot closed or renamed under a form, a demotion and a disabling with screens open, reloads with counts typed, odd numbers, dates and addresses, and pages past the end.
