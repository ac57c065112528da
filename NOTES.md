# Notes

## Open questions
There are none.

## Rules that always hold
Who may do what:
- A visitor sees nothing. People join only by invitation, and never by one that its sender could no longer send.
- A **sewer** sees the board, including who is sewing what, and every order. They claim waiting bundles, and finish, put back or recount their own.
- A **supervisor** can do all that, and also keeps the dye lots, enters and removes bundles, enters, changes and cancels orders, puts back or recounts anyone's bundle, makes and takes back releases, and invites or disables sewers.
- An **admin** is a supervisor who also gives out roles, and can demote or disable any other admin.
- Who sewed a finished bundle, and its latest recount, are shown or sent only to that sewer and the supervisors, on every screen.
- Only supervisors are shown other people's email addresses.
- Disabling someone, of any role, puts back every bundle that they're sewing, even one that they claim at that moment, and withdraws every invitation of theirs that hasn't been accepted. Lowering their role withdraws those that the new role couldn't send. Each is one step, which happens whole or not at all, and enabling or promoting them brings nothing back.

Bundles:
- A bundle has only one sewer. Nobody can claim one that's taken, or claim one for someone else.
- A press never claims any bundle but the one shown.
- Only a bundle's sewer can finish it, and a finished bundle stays finished.
- A bundle's part, size, dye lot and cut count never change.
- Only a waiting bundle can be removed, and its number is never used again.
- A closed dye lot takes no new bundles.
- Once a supervisor or an admin has changed a bundle's count, no sewer changes it, up or down. What matters is a person's role when they recount, so someone who is demoted can't change a count that they corrected as a supervisor.
- A bundle never has more good pieces than were cut, or fewer than have been released from it.

Sets:
- A set takes two cups, one band and two straps of the same size and dye lot.
- Only good, finished pieces that haven't been released count toward the sets that are ready. Those sets can be released, and a release of any more releases nothing.
- No piece is in two releases, even if they're made at the same moment.
- A release is never edited or erased. It can only be taken back, once, which returns all of its pieces. Once it's 24 hours old by the server's clock, only an admin can do that.

Orders:
- An order never has more sets released than it wants in any size, even with simultaneous releases and changes.
- A release is for stock, or for one order that's open and has its lot's shade at that moment. It counts toward that order until it's taken back, even if the order is cancelled or the lot's shade is edited.
- A shade matches itself in capitals and in small letters.
- No set is counted toward two orders.
- An order's list of releases has every release that was made for it, once, and no other. In each size, those that haven't been taken back add up to the order's released sets.
- An order is never erased, and its number, customer and shade never change.
- Cancelling is final. A cancelled order takes no releases or changes.

What to sew next:
- The queue goes by the rank of the order that each bundle serves, and those that serve none are last. With no open order, none serves one.
- No waiting bundle that serves the same order as the recommended one, or likewise none, would add more sets.

## Other rules that you'd notice
The queue:
- Among bundles that serve the same order, or none, the one that adds the most sets is first. Of those that add equally many, the first is the one that would add the most if the other two parts' waiting bundles were sewn too. After that, the oldest is first. Bundles that are being sewn count as finished, at their cut counts.
- An order's **gap** in a size is what it and the higher-ranked orders still need in that shade and size, less all such sets that are ready or on the way. A lot's **target** for that order is its own ready and on-the-way sets plus the gap, but no more than it would have with all its waiting bundles sewn. A waiting bundle **serves** the first order of its shade and size for whose target its lot has too few finished or claimed pieces of that part. The recommendation and the queue name that order and its date.
- A sewer may claim any waiting bundle, and hold any number. If they choose one part on their own screen, they're recommended the queue's first bundle of that part.
- One press of "Claim this bundle" claims the bundle shown, if it's still waiting. But if someone else's action put it on the screen less than three seconds ago, the first press claims nothing, and says that the recommendation has changed. A double click is one press.
- Opening that screen, even by Back, or choosing a part is a person's own action. So is a change that comes while they're saving something there, unless someone else has taken the bundle that was shown. What they do in another tab, or on another device, counts as someone else's action.

People:
- An invitation belongs to whoever was the last to send it or to set its role. One that's withdrawn leaves People, its link is dead, and its address can be invited again.
- Before disabling someone who holds bundles, People asks, and gives their numbers. Afterward, a notice says which to collect if they had claimed more meanwhile. Another lists the addresses whose invitations a disabling or a demotion withdrew, and stays until it's dismissed.
- Two people may have the same name, and a name can't be changed once its invitation has been accepted.

Bundles and dye lots:
- A size is a band of two or three digits and a cup of up to three letters, such as 34B or 75DD. The factory uses one name for each size, so 34DD and 34E are never matched. A dye lot's code is up to 16 letters, digits and hyphens. Case and spaces don't matter in either, so "34 b" is 34B.
- A bundle holds 1 to 9,999 pieces of one part, and can be finished with none of them good. One entry makes up to 50 bundles of each part. A recut's form begins with the whole shortage, and the supervisor has to split a larger one.
- A removed bundle leaves "Just entered", and what's printed, without a reload.
- A bundle's own screen shows its latest recount: who made it, when, and the count before. One that's refused, or that leaves the count as it was, isn't recorded. A bundle that was saved before recounts were recorded counts as never recounted.
- "On the way" is the further sets that the bundles being sewn would complete. "Short of" is what would still have to be cut to use up every piece, counting the unfinished bundles as all good.
- Closing a dye lot hides its odd pieces from the board until it's reopened. Its ready sets and unfinished bundles stay there. No lot can be erased, and its code never changes.
- Editing a lot's shade changes the shade of its unreleased sets, and of any that are taken back.

Orders:
- An order has a customer of 1 to 60 characters, a shade, a due date, and 1 to 50 different sizes, each wanting 1 to 9,999 sets. Orders are numbered from 1. The date may be past.
- Any lot of its shade can fill it, even a closed one. Shades match whatever their case and spaces, so "Dusty rose" is "DUSTYROSE". I, i, İ and ı are one letter, and other accents count. A shade is shown as it was typed.
- Its date, sizes and counts can be changed. Cancelling asks first, even if it's filled. Either is stopped once if someone else has changed the order since it was shown. A release doesn't stop a change, unless the change would go below it.
- It's filled while all its sets are released, and otherwise open, unless it's cancelled. So raising a count, or taking back a release, opens a filled order again.
- Open orders rank by due date, and then by number. One is late after its date, in the viewer's time zone. A filled or cancelled order is never late.
- Each size of an open order shows its sets as released, ready, on the way, waiting and to cut, which add up to the number wanted. "Waiting" is the further sets that the waiting bundles would complete. For each shade and size, sets are counted lot by lot, and given to the orders by rank: ready ones first, then those on the way, then waiting ones. What an order still lacks is to cut.
- The Orders screen has the open orders by rank, each with its totals, and a search of the others. The board says how many orders are open, are late, and have sets to cut.

Releases:
- A release takes pieces from the lowest-numbered bundles first. One that was saved before there were orders is for stock.
- The release form begins with the first order that needs that shade and size, and as many sets as it can take from that lot. If there's none, it begins with stock and all that are ready. Choosing another order leaves the count as it was typed.
- Nothing is reserved. The form warns if a release would leave another order with fewer ready sets, and allows it. If the chosen order stops needing the sets while the form is open, it stays chosen, and the release is refused.
- A release's pick list, and the list of releases, name its order, even once it's taken back. Only supervisors can open a pick list, which says who made the release or took it back.
- Once a release is 24 hours old, its pick list tells a supervisor that only an admin can take it back, in place of the button. The question that an admin is asked then says when it was made.
- Under its sizes, any order's screen lists its releases, newest first, or says that it has none, and follows changes without a reload. Each has its number, time, size, dye lot and sets, and one that was taken back stays and is marked. Its lines link to their bundles and name whoever finished them, even someone who has since been disabled.

Searches:
- The searches of the bundles, the queue, the releases and the filled or cancelled orders find a row by any of the words that it shows, apart from counts, times and buttons. A due date counts as words, but among the filled or cancelled orders a lone number of up to three digits isn't looked for in it. A row needs all of a search's words, whole or in part, whatever their case and accents.
- But a search that's only "Bundle", "Release" or "Order" and then a number finds just the rows that name that very one. So "Order 1" finds order 1's releases, or the waiting bundles that serve it, and no row of the bundles.
