# Notes

## Open questions
- **Does moving a bundle leave an older store's overwrite "as it is"?** Here it doesn't, so the move is refused until it confirms the overwrite. The other choice would let `move noon to now` put a corrected mistake back with no warning.

## Rules that must always hold
1. A reader never sees a bundle before its time.
2. From its time on, a reader sees all of a bundle, even if nothing was running when that time came.
3. No page links to an unpublished story, now or at any scheduled moment.
4. A scheduled write never replaces a correction that was made after it, unless someone confirmed that. However many older bundles are waiting, none changes a corrected field to anything but its newest correction unless someone confirmed that very bundle. The one exception is an overwrite that an older store already had, as below.
5. A transaction happens whole or not at all, and one that's refused changes nothing.
6. A transaction that was reported as committed survives a kill or a power cut, and running its script again doesn't commit it twice.
7. A canceled bundle never comes out, and a moved one comes out at its new time.
8. A store that an earlier version could open still opens, with the same pages at every moment.

## Other rules
- A correction is refused until its overwrites are dealt with, by confirming, canceling or moving the bundles. No bundle is held back.
- There are no accounts. Anyone who can read the store's folder can preview, and an author's name is taken on trust. Give ordinary readers only the output of `read`.
- A page's text and each of its links are separate fields, even for a withdrawal. Only writes to the same field can overwrite each other.
- Any write, withdrawal or unlink counts as a correction to a bundle that was committed before it, even if it's itself scheduled. Moving a bundle doesn't make it newer.
- A bundle needs confirming over the correction that it directly replaces, and over the field's newest correction: the write with the highest version among those that come out before it, released or waiting, if that version is higher than its own. This is judged again after a `cancel` or a `move`.
- Writing the value that's already there needs neither confirmation, and the correction stays protected from the bundles after it. Writing the newest correction's own value needs none over that correction.
- A refusal lists each missing confirmation once, in the order in which the bundles come out. Where a bundle needs two on one field, the direct one is first.
- An older store may have an unconfirmed overwrite of a newest correction, behind another bundle. It's released as scheduled, and can be confirmed. It blocks only a transaction that moves its bundle, or makes it a direct overwrite. Once it has gone from the schedule, it can't come back unconfirmed.
- A confirmation covers one bundle, one correction and one field, and still holds if the bundle is moved. One for an overwrite that wouldn't happen is refused.
- Bundles with the same time come out together, in the order in which they were given that time. Links are judged after the last of them.
- A withdrawn page keeps its links, hidden. They come back, and are checked, when it's written again.
- Withdrawing a page or removing a link that isn't there at that time is refused, and so is putting a link on an unpublished page. If an edit only becomes pointless later, it's let be.
- A time in the past is refused, and a released bundle can't be canceled or moved.
- A transaction's name is used once, even if its bundle is canceled. A different transaction with that name is refused.
- Names are single words, and are compared exactly. Names that only look alike, such as two spellings of `café`, are different names. A page's or a slot's can't have a colon. A new name with a no-break space, or any other of Unicode's spaces, is a mistake in the script.
- Whitespace at the ends of a script's lines is dropped. A script with a mistake in its syntax commits nothing.
- All the transactions of one run have the same "now", and are saved together.
- A bundle that has been released stays released if the clock is set back.
- The clock is believed, however far it jumps. Any command, even `log`, on a clock that's wrongly ahead releases bundles for good.
- After the clock is set back, a preview of the past also has every bundle that came out before one that it shows, even if that bundle's time is later.
- Times are kept to the microsecond, and anything finer is dropped. One after the year 9999 is printed as the end of that year.
- A reader that can't write to the store still shows what's due, with a warning. That release isn't recorded, so setting the clock back would hide it again.
- A damaged store is refused whole, and is never repaired by dropping commits.
- An older `head` beside a newer `journal` is taken for a crash, so the later commits are dropped without a word.
- A command stays with the folder that it opened, even if that's moved or another takes its name. A run fails if a backup was copied over the store's files while it was checking its script. `head` and `journal` can't be symbolic links, though the folder can.
- On a terminal, control characters in stories and names are shown as U+FFFD.
