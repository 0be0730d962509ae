# Notes

## Open questions
- **Should a tie that an older store left out of order hold again once its bundles are back in order?** Here it does, since canceling the source would otherwise leak its story.
- **Should a swap need confirming if a third bundle ends up between the two?** Here it doesn't, since the ticket says "directly follows". So if two waiting bundles both edit a story, and its withdrawal is moved ahead of both, only the first is asked. If the first is itself a withdrawal, neither is, and the second's story stays for good.

## Rules that must always hold
1. A reader never sees a bundle before its time.
2. From its time on, a reader sees all of a bundle, even if nothing was running when that time came.
3. No page links to an unpublished story, now or at any scheduled moment.
4. A scheduled write never replaces a correction that was made after it, unless someone confirmed that. However many older bundles are waiting, none changes a corrected field to anything but its newest correction unless someone confirmed that very bundle. The one exception is an overwrite that an older store already had, as below.
5. A transaction happens whole or not at all, and one that's refused changes nothing.
6. A transaction that was reported as committed survives a kill or a power cut, and running its script again doesn't commit it twice.
7. A canceled bundle never comes out, and a moved one comes out at its new time.
8. A store that an earlier version could open still opens, with the same pages at every moment. One from before amendments gets the same answers until something is amended, and one from before the `replace` edit until that's used, except that a new swap needs confirming.
9. An amendment changes only the field that it names, in a bundle that's still waiting. Readers see it with the rest of that bundle and never sooner, and the edit that it displaced never comes out.
10. No older write replaces an amendment unless someone confirmed exactly that, and amending one field never excuses an overwrite on another. The amending transaction's own edit needs no confirming, unless a move swaps the two.
11. A `replace` changes its one phrase and nothing else in the text that it's made on, or it's refused.
12. No command on one folder changes another's pages or commits, even if their files are hard links to each other.
13. No new transaction lets a `replace` publish a story early, or one that's canceled, dropped or rewritten. The one exception is a tie that an older store had already broken.
14. No new move swaps two waiting bundles, so that one directly follows the other's write of a field with a different value, unless someone confirmed it over that write.

## Other rules
- A correction is refused until its overwrites are dealt with, by confirming, amending, canceling or moving the bundles. No bundle is held back.
- There are no accounts. Anyone who can read the store's folder can preview, and an author's name is taken on trust. Give ordinary readers only the output of `read`.
- A page's text and each of its links are separate fields, even for a withdrawal. Only writes to the same field can overwrite each other.
- Any write, withdrawal or unlink counts as a correction to a bundle that was committed before it, even if it's itself scheduled. Moving a bundle doesn't make it newer.
- A write is as old as its transaction's version. An amended field has the amending transaction's, and the bundle's other fields stay as old as they were. Among one transaction's writes to a field, its own edit is the oldest, and its amendments follow by their bundles' versions. Its own edit needs confirming over them only for a swap.
- Each amended field is a correction of its own, such as `toll in morning`, which no confirmation over another write covers. A `drop` leaves no write, so it's no correction.
- A bundle needs confirming over the correction that it directly replaces, and over the field's newest correction: the newest write among those that come out before it, released or waiting, if that's newer than its own. This is judged again after a `cancel` or a `move`.
- Writing the value that's already there needs neither confirmation, and the correction stays protected from the bundles after it. Writing the newest correction's own value needs none over that correction.
- A refusal lists each missing confirmation once, in the order in which the bundles come out. Where a bundle needs several on one field, the direct one is first, and a swap is last.
- A refusal lists broken links in order of time, and one page's in the order in which they were first made.
- A swap is judged by the two bundles' order before and after the whole transaction, even if they share a time, and by their edits as it leaves them. A write directly follows the last waiting write of its field, even one that changes nothing. A swap can't be confirmed before or after the transaction that makes it.
- An older store may have an unconfirmed overwrite of a newest correction, behind another bundle. It's released as scheduled, and can be confirmed. It blocks only a transaction that moves its bundle, or makes it a direct overwrite, and not one that amends the bundle's other fields. Once it has gone from the schedule, it can't come back unconfirmed.
- A confirmation covers one bundle, one correction and one field, and still holds if the bundle is moved. One for an overwrite that wouldn't happen is refused.
- Bundles with the same time come out together, in the order in which they were given that time. Links are judged after the last of them.
- A withdrawn page keeps its links, hidden. They come back, and are checked, when it's written again.
- Withdrawing a page or removing a link that isn't there at that time is refused, and so is putting a link on an unpublished page. If an edit only becomes pointless later, it's let be.
- A time in the past is refused, and a released bundle can't be canceled, moved or amended. One that's moved to `now` is waiting until that transaction's `commit`.
- An amended bundle keeps its name, version, author, time, and place among bundles with that time. A changed edit keeps its place, and an added one goes last, as does one that's dropped and then set again.
- An amendment is refused at its line if its bundle isn't waiting or is the transaction's own, if there's no edit to `drop`, or if OLD doesn't occur exactly once. Overlapping occurrences count.
- Then each amended bundle that wasn't canceled is refused if a field that the amendments name ends up as it was, if the bundle ends up empty, or if an edit that this transaction amended needs a page or a link that isn't there, in that order. The refusal gives one reason, for the bundle that the script amends first. Those come after the transaction's own time, and before its own edits, ties, needless confirmations, broken links and overwrites.
- An amended link's page is judged after all the bundles with that time. What an amendment withdraws or unlinks has to be there just before its own bundle.
- A `replace` edit is made after all of its transaction's amendments, cancels and moves, wherever its line is, and after the other bundles with its time. Each further line for that page counts its OLD in the text that the lines before it left.
- A `replace` edit that leaves the text as it was is accepted, as such a `write` is. One of an unpublished page doesn't count as publishing it, so a link that's put on that page fails too.
- A `replace` edit is tied to the last waiting bundle ahead of it that writes its page, even one that only repeats the text. It stays tied to that bundle alone, whatever comes between them later. The two may be given the same time, in either order.
- A tie in an older store is broken for good if its source was canceled, or that text was rewritten or dropped. One whose bundles are out of order blocks nothing while they are, and holds again once they aren't.
- A transaction that's sent again is recognized by its `replace` lines, whatever the page says by then. One with a `write` of the same result is a different transaction.
- A bundle's heading in `timeline` names each transaction that amended it once, in order, even in one page's history, and even if its amendment was later replaced. `log` keeps the bundle's original edits.
- A transaction's name is used once, even if its bundle is canceled. A different transaction with that name is refused.
- Names are single words, and are compared exactly. Names that only look alike, such as two spellings of `café`, are different names. A page's or a slot's can't have a colon. A new name with a no-break space, or any other of Unicode's spaces, is a mistake in the script.
- Whitespace at the ends of a script's lines is dropped. A script with a mistake in its syntax commits nothing.
- All the transactions of one run have the same "now", and are saved together.
- A bundle that has been released stays released if the clock is set back.
- The clock is believed, however far it jumps. Any command, even `log`, on a clock that's wrongly ahead releases bundles for good.
- After the clock is set back, a preview of the past also has every bundle that came out before one that it shows, even if that bundle's time is later.
- Times are kept to the microsecond, and anything finer is dropped. One after the year 9999 is printed as the end of that year.
- A reader that can't write to the store still shows what's due, with a warning. That release isn't recorded, so setting the clock back would hide it again.
- A damaged store is refused whole, and is never repaired by dropping commits.
- An older `head` beside a newer `journal` is taken for a crash, so the later commits are dropped without a word.
- A command stays with the folder that it opened, even if that's moved or another takes its name. A run fails if a backup was copied over the store's files while it was checking its script. `head` and `journal` can't be symbolic links, though the folder can.
- The first command that saves anything in a hard-linked store, even a `read` that records a release, copies its journal, and needs room for that. The first after a crash copies it too, if there's room.
- On a terminal, control characters in stories and names are shown as U+FFFD.
