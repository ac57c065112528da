# Notes

## Open questions
- Should what someone does in another tab, or on another device, stop their press of "Claim this bundle" for three seconds? It isn't someone else's action, but the screen can't tell, and they may not have seen it change. For now it does.

## Rules that always hold
Who may do what:
- A visitor sees nothing. People join only by invitation.
- Once someone is disabled or demoted, nobody joins by an invitation of theirs that they could no longer send.
- A **sewer** sees the board, including who is sewing what, and every order. They claim waiting bundles, and finish, put back or recount their own, until a supervisor corrects the count.
- A **supervisor** can do all that, and also keeps the dye lots, enters and removes bundles, enters, changes and cancels orders, puts back or recounts anyone's bundle, releases sets, takes a release back within 24 hours, and invites or disables sewers.
- An **admin** is a supervisor who also gives out roles, and can take back a release of any age.
- Once a bundle is finished, only its sewer and the supervisors are shown who sewed it. So on an order's screen, a sewer sees only their own name.
- Only a bundle's sewer and the supervisors are shown or sent its latest recount.
- Only supervisors are shown other people's email addresses.

Bundles:
- A bundle has only one sewer. Nobody can claim one that's taken, or claim one for someone else.
- A press never claims any bundle but the one shown.
- Only a bundle's sewer can finish it, and a finished bundle stays finished.
- Disabling someone leaves them sewing no bundle, even if they claim one at that moment.
- A bundle's part, size, dye lot and cut count never change, and only a waiting bundle can be removed.
- A bundle's number is never used again, even if it's removed.
- A closed dye lot takes no new bundles.
- A sewer never changes a count that a supervisor has corrected.
- A bundle never has more good pieces than were cut, or fewer than have been released from it.

Sets:
- A set takes two cups, one band and two straps of the same size and dye lot.
- Only good, finished pieces that haven't been released count toward the sets that are ready.
- No piece is in two releases, even if they're made at the same moment.
- A release is never edited or erased. It can only be taken back, once, which returns all of its pieces.
- Nobody but an admin takes back a release that's 24 hours old or more, by the server's clock.
- The sets that are shown as ready can be released, and no more than those.

Orders:
- An order never has more sets released than it wants in any size, even with simultaneous releases and changes.
- A release is for stock, or for one order that's open and has its lot's shade at that moment. It counts toward that order until it's taken back.
- A shade matches itself in capitals and in small letters.
- No set is counted toward two orders.
- An order's list of releases has every release that was made for it, once, and no other.
- In each size, the listed releases that haven't been taken back add up to the order's released sets.
- An order is never erased, and its number, customer and shade never change.
- Cancelling is final. A cancelled order takes no releases or changes, and the releases that it has stay standing.

What to sew next:
- The queue goes by the rank of the order that each bundle serves, and those that serve none are last.
- No waiting bundle that serves the same order as the recommended one, or likewise none, would add more sets.
- With no open order, no bundle serves one, so no waiting bundle at all would add more sets than the recommended one.

## Other rules that you'd notice
- Among bundles that serve the same order, or none, the one that adds the most sets is first. Of those that add equally many, the first is the one that would add the most if the other two parts' waiting bundles were sewn too. After that, the oldest is first.
- Bundles that are being sewn count toward the recommendation, at their cut counts. "Ready" never counts them.
- A sewer may hold any number of bundles.
- A sewer may claim any waiting bundle, and not just the recommended one. If they choose one part on their own screen, they're recommended the queue's first bundle of that part.
- One press of "Claim this bundle" claims the bundle shown, if it's still waiting. But if someone else's action put it on the screen less than three seconds ago, the first press claims nothing, and says that the recommendation has changed. A double click is one press.
- Opening that screen, even by Back, or choosing a part is a person's own action. So is a change that comes while they're saving something there, unless someone else has taken the bundle that was shown. What they do in another tab or on another device counts as someone else's.
- Disabling someone, of any role, puts back every bundle that they're sewing, in the same step. A refused disabling puts nothing back, finished bundles don't change, and enabling them again claims nothing.
- If they hold any bundles, the People screen asks first and gives the numbers. If they claim another before the answer, that's put back too, and a notice says which to collect.
- An invitation belongs to whoever was the last to send it or to set its role. Disabling someone withdraws all of theirs that haven't been accepted, in the same step, and lowering their role withdraws those that the new role couldn't send. A refused change withdraws nothing, and enabling or promoting them brings none back.
- A withdrawn invitation leaves People, its link is dead, and its address can be invited again. A notice lists the addresses, and stays until it's dismissed.
- Bundles that an earlier version left with a disabled person stay claimed until a supervisor puts them back.
- "On the way" is the further sets that the bundles being sewn would complete. "Short of" is what would still have to be cut to use up every piece, counting the unfinished bundles as all good.
- A size is a band number and cup letters, such as 34B or 75DD. A dye lot's code is up to 16 letters, digits and hyphens. Case and spaces don't matter in either, so "34 b" is 34B.
- A size's band has two or three digits and its cup up to three letters, which catches slips such as 4B for 34B. The factory uses one name for each size, so 34DD and 34E are never matched.
- A bundle holds 1 to 9,999 pieces of one part, and one entry makes up to 50 bundles of each part. A recut's form begins with the whole shortage, and the supervisor has to split a larger one.
- A removed bundle leaves "Just entered", and what's printed, without a reload. The other tickets, and anything typed in the form, stay.
- Two people may have the same name, and a name can't be changed once its invitation has been accepted.
- A bundle can be finished with no good pieces.
- Once a supervisor or an admin has changed a bundle's count, only a supervisor or an admin may change it again, up or down. What matters is a person's role when they recount, so someone who is demoted can't change a count that they corrected as a supervisor.
- A bundle's own screen shows its latest recount: who made it, when, and the count before. A recount that's refused, or that leaves the count as it was, records nothing and locks nothing. A bundle that an earlier version saved counts as never recounted.
- A release takes pieces from the lowest-numbered bundles first. It's all or nothing: if too few sets are ready, none are released.
- Once a release is 24 hours old, its pick list tells a supervisor that only an admin can take it back, in place of the button. The question that an admin is asked then says when it was made.
- Closing a dye lot hides its odd pieces from the board, and doesn't write them off. Its ready sets and unfinished bundles stay there. It can be reopened, which brings the odd pieces back. No lot can be erased, and its code never changes.
- The searches of the bundles, the queue, the releases and the filled or cancelled orders find a row by any of the words that it shows, apart from counts, times and buttons. A due date counts as words, but among the filled or cancelled orders a lone number of up to three digits isn't looked for in it. A row needs all of a search's words, whole or in part, whatever their case and accents.
- But a search that's only "Bundle", "Release" or "Order" and then a number finds just the rows that name that very one. So "Order 1" finds order 1's releases, or the waiting bundles that serve it, and no row of the bundles.

Orders:
- An order has a customer of 1 to 60 characters, a shade, a due date, and 1 to 50 different sizes, each wanting 1 to 9,999 sets. Orders are numbered from 1. The date may be past, and there needn't be a lot of that shade yet.
- Any lot of its shade can fill it, even a closed one. Shades match whatever their case and spaces, so "Dusty rose" is "DUSTYROSE". I, i, İ and ı are one letter, and other accents count. A shade is shown as it was typed.
- Until it's cancelled, its date, sizes and counts can be changed, but never to less than has been released for it. Cancelling asks first, even if it's filled.
- A change or a cancelling is stopped once if someone else has changed the order since it was shown. A release doesn't stop a change, unless the change would go below it.
- It's filled while all its sets are released, and otherwise open, unless it's cancelled. So raising a count, or taking back a release, opens a filled order again.
- Open orders rank by due date, and then by number. One is late after its date, in the viewer's time zone. A filled or cancelled order is never late.
- Each size of an open order shows its sets as released, ready, on the way, waiting and to cut, which add up to the number wanted. "Waiting" is the further sets that the waiting bundles would complete. For each shade and size, sets are counted lot by lot, and given to the orders by rank: ready ones first, then those on the way, then waiting ones. What an order still lacks is to cut.
- The Orders screen has the open orders by rank, each with its totals, and a search of the others. An order's own screen has its sizes. The board says how many orders are open, are late, and have sets to cut.
- An order's **gap** in a size is what it and the higher-ranked orders still need in that shade and size, less all such sets that are ready or on the way. A lot's **target** for that order is its own ready and on-the-way sets plus the gap, but no more than it would have with all its waiting bundles sewn. A waiting bundle **serves** the first order of its shade and size for whose target its lot has too few finished or claimed pieces of that part. The recommendation and the queue name that order and its date.
- The release form begins with the first order that needs that shade and size, and as many sets as it can take from that lot. If there's none, it begins with stock and all that are ready. Choosing another order leaves the count as it was typed.
- Nothing is reserved. The form warns if a release would leave another order with fewer ready sets, and allows it. If the chosen order stops needing the sets while the form is open, it stays chosen, and the release is refused.
- A release's pick list, and the list of releases, name its order, even once it's taken back. Releases that an earlier version saved are for stock.
- Under its sizes, an order's screen lists its releases, newest first, whether it's open, filled or cancelled, or says that it has none. Each has its number, time, size, dye lot and sets, and its pick list's lines, which link to their bundles. One that was taken back stays, with its lines, and is marked. The list follows changes without a reload.
- Each of those lines names whoever finished the bundle, even if they've since been disabled, to that person and to supervisors. Only for a supervisor does a release's number link to its pick list, which says who made it or took it back.
- Editing a lot's shade affects only its unreleased sets: its releases still count toward their orders. A pick list, or an order's list of releases, shows the lot as it's named now, and sets that are taken back have its new shade.
