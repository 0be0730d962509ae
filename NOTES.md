# Notes

README.md explains the words that are used here.

## Rules that must always hold
1. A reader never sees a bundle before its time. From then on, a reader sees all of it, even if nothing was running when that time came.
2. No page links to an unpublished story, now or at any scheduled moment.
3. A scheduled write never replaces a correction that was made after it, unless someone confirmed exactly that. However many older bundles are waiting, none changes a corrected field to anything but its newest correction unless someone confirmed that very bundle. An amendment is a correction too, and amending one field never excuses an overwrite on another. The two exceptions are a transaction's own edit over its own amendments, and an overwrite that an older store already had.
4. No new move swaps two waiting bundles, so that one directly follows the other's write of a field with a different value, unless someone confirmed it over that write. That holds even for a transaction's own edit and its amendment.
5. A transaction happens whole or not at all, and one that's refused changes nothing.
6. A transaction that was reported as committed survives a kill or a power cut, and running its script again doesn't commit it twice.
7. A canceled bundle never comes out, and a moved one comes out at its new time.
8. An amendment changes only the field that it names, in a bundle that's still waiting. Readers see it with the rest of that bundle and never sooner, and the edit that it displaced never comes out.
9. A `replace` changes its one phrase and nothing else in the text that it's made on, or it's refused.
10. No new transaction lets a `replace` publish a story early, or one that's canceled, dropped or rewritten. The one exception is a tie that an older store had already broken.
11. No command on one folder changes another's pages or commits, even if their files are hard links to each other.
12. A store that an earlier version could open still opens, with the same pages at every moment.

## Other rules

### Corrections and confirmations
- A correction is refused until its overwrites are dealt with, by confirming, amending, canceling or moving the bundles. No bundle is held back.
- Only writes to the same field can overwrite each other, and a withdrawal writes only the page's text.
- Moving a bundle doesn't make its writes newer. Among one transaction's writes to a field, its own edit is the oldest, and its amendments follow by their bundles' versions.
- A bundle needs confirming over the correction that it directly replaces, and over the field's newest correction: the newest write among those that come out before it, released or waiting, if that's newer than its own. This is judged again after a `cancel` or a `move`.
- Writing the value that's already there needs neither confirmation, and the correction stays protected from the bundles after it. Writing the newest correction's own value needs none over that correction.
- A confirmation covers one bundle, one correction and one field, and still holds if the bundle is moved. Each amended field is a correction of its own, such as `toll in morning`, but a `drop` leaves no write, so it's no correction.
- A confirmation of an overwrite that wouldn't happen is refused. So is one of a swap, before or after the transaction that makes it.

### Swaps
- A swap is judged by the two bundles' order before and after the whole transaction, even if they share a time, and by their edits as it leaves them.
- A write directly follows only the last waiting write of its field, even one that changes nothing. So a swap needs no confirming if a third bundle's write ends up between the two. If a story's withdrawal is moved ahead of two bundles that edit it, only the first is asked about. If the first is itself a withdrawal, neither is, and the second's story stays for good.

### Amendments
- An amended bundle keeps its author. A changed edit keeps its place, and an added one goes last, as does one that's dropped and then set again.
- An amendment is refused at its line if its bundle isn't waiting or is the transaction's own, if there's no edit to `drop`, or if OLD doesn't occur exactly once.
- After the last line, an amended bundle that wasn't canceled is refused if a field that the amendments name ends up as it was, if the bundle ends up empty, or if an edit that this transaction amended needs a page or a link that isn't there, in that order.

### Replaces and ties
- Overlapping occurrences of OLD count.
- A `replace` edit is made after the other bundles with its time, and it doesn't matter where its line stands among the amendments, cancels and moves. Each further line for that page counts its OLD in the text that the lines before it left.
- A `replace` edit that leaves the text as it was is accepted, as such a `write` is. One of an unpublished page doesn't count as publishing it, so a link that's put on that page fails too.
- A `replace` edit is tied to the last waiting bundle ahead of it that writes its page, even one that only repeats the text. It stays tied to that bundle alone, whatever comes between them later. The two may be given the same time, in either order.

### Pages and links
- A withdrawn page keeps its links, hidden. They come back, and are checked, when it's written again.
- Withdrawing a page or removing a link is refused unless it's there just before that edit's bundle. Putting a link on a page is refused unless the page is published after all the bundles with that time. Both hold for amendments too. If an edit only becomes pointless later, it's let be.

### Time
- Bundles with the same time come out together, in the order in which they were given that time. Links are judged after the last of them.
- A time in the past is refused, and a released bundle can't be canceled, moved or amended. One that's moved to `now` is waiting until that transaction's `commit`.
- All the transactions of one run have the same "now", and are saved together.
- The clock is believed, however far it jumps. Any command, even `log`, on a clock that's wrongly ahead releases bundles, and they stay released when the clock is set back.
- Times are kept to the microsecond, and anything finer is dropped. One after the year 9999 is printed as the end of that year.

### Scripts and names
- A line ends at LF or CR LF, and whitespace at its ends is dropped. A bare CR doesn't end a line, so a script that has only those and starts with a comment does nothing.
- A script with a mistake in its syntax commits nothing.
- A transaction's name is used once, even if its bundle is canceled, and a different transaction with that name is refused. One that's sent again is recognized by its `replace` lines, whatever the page says by then, so a `write` of the same result is a different transaction.
- Names are single words, and a page's or a slot's can't have a colon. A new name with a no-break space, or any other of Unicode's whitespace, is a mistake in the script.
- Names are compared exactly, so those that only look alike, such as two spellings of `café`, are different names. A zero-width space makes a different name too, and isn't refused.

### What's printed
- A refusal gives the first kind of fault in this order: a taken name, a `cancel`, `move` or `amend` line that can't be carried out, the transaction's own time, its amended bundles, its own edits, ties, a needless confirmation, and then broken links and overwrites together. Of the amended bundles, it gives one reason, for the one that the script amends first.
- Broken links are listed in order of time, and one page's in the order in which they were first made.
- Each missing confirmation is listed once, in the order in which the bundles come out. Where a bundle needs several on one field, the direct one is first, and a swap is last.
- A bundle's heading in `timeline` names each transaction that amended it once, in order, even in one page's history, and even if its amendment was later replaced.
- On a terminal, control characters in stories and names are shown as U+FFFD.

### The store's folder
- There are no accounts. Anyone who can read the folder can preview, and an author's name is taken on trust. Give ordinary readers only the output of `read`.
- A reader that can't write to the store still shows what's due, with a warning. That release isn't recorded, so setting the clock back would hide it again.
- A damaged store is refused whole, and is never repaired by dropping commits.
- A command stays with the folder that it opened, even if that's moved or another takes its name. The exception is a reader that finds a bundle due, which opens the folder again by name to record the release. So it can answer from the store that took the name, or say that there's no store.
- A run fails if a backup was copied over the store's files while it was checking its script.
- `head` and `journal` can't be symbolic links, though the folder can.
- The first command that saves anything in a hard-linked store, even a `read` that records a release, needs room for a copy of its journal. The first after a crash copies it too, if there's room.

### Stores from earlier versions
- An older store may have an unconfirmed overwrite of a newest correction, behind another bundle. It's released as scheduled, and can be confirmed. It blocks only a transaction that moves its bundle, or makes it a direct overwrite, and not one that amends the bundle's other fields. Once it has gone from the schedule, it can't come back unconfirmed.
- A tie in an older store is broken for good if its source was canceled, or that text was rewritten or dropped. One whose bundles are out of order blocks nothing while they are, and holds again once they're back in order.
