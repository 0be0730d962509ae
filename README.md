# embargo

embargo keeps a newsroom's pages, and publishes changes to them at set times. Editors can schedule tomorrow's stories while they go on correcting today's. Readers see nothing before its time, and a change is refused if, now or at any scheduled moment, it would break a link or silently undo a correction.

It's one command, and it keeps each store of pages in a folder.

## Words used here

- A **page** has a name, a text, and links to other pages. Each link is in a named slot, so `front:lead` is the link called `lead` on the page `front`.
- A **field** is a page's text, or one of its links. Each edit writes one field, even an edit that withdraws a page or removes a link.
- A **transaction** is a named request, which is committed whole or refused. A script is a list of them, and each one that's committed gets the next version number.
- A **bundle** is the edits of one transaction, and has that transaction's name. It waits until its time, and is then released to readers all at once. While it waits, a later transaction can cancel it, move it to another time, or amend its edits.
- A **correction** is the newer of two writes to a field: the one that was committed later, whichever comes out first. An older bundle may overwrite a correction only if someone confirms that it should.

## An example

Build the command with `stet build -o tmp/embargo`, and put that file on your PATH. Then, in an empty folder, publish tonight's pages and schedule the morning's:

```sh
embargo init news
embargo run news <<'END'
begin launch by ann
  write front The Daily
  write storm Two hurt in storm
  link front:lead storm
commit

begin morning by ann at 2040-03-01T06:00:00Z
  write storm Storm passes, two hurt
  write budget The budget is out
  link front:lead budget
commit
END
embargo read news front
embargo preview news 2040-03-01T06:00:00Z front
```
```text
launch: committed as version 1
morning: committed as version 2, waiting until 2040-03-01T06:00:00Z
front
  | The Daily
  lead -> storm
front
  | The Daily
  lead -> budget
```

Bob corrects a phrase in tonight's story, but the morning bundle would put the mistake back:

```sh
embargo run news <<'END'
begin toll by bob
  replace storm Two hurt => Three hurt
commit
END
```
```text
toll: refused
  morning would overwrite the correction of storm that toll made after it
    to allow that, add: confirm morning over toll on storm
```

So he carries his correction into that bundle, by amending it:

```sh
embargo run news <<'END'
begin toll by bob
  replace storm Two hurt => Three hurt
  amend morning replace storm two hurt => three hurt
commit
END
embargo read news storm
embargo preview news 2040-03-01T06:00:00Z storm
```
```text
toll: committed as version 3
storm
  | Three hurt in storm
storm
  | Storm passes, three hurt
```

## Commands

| Command | What it does |
|-|-|
| `init STORE` | Makes an empty store in that folder, unless there's one already |
| `run STORE [SCRIPT]` | Commits a script's transactions in order, up to the first that's refused. With no script, it reads standard input |
| `read STORE [PAGE]` | Prints what readers see now |
| `preview STORE TIME [PAGE]` | Prints any future or past moment |
| `timeline STORE [PAGE]` | Lists the released and waiting bundles, as amended, in order of effect, or one page's history |
| `log STORE` | Lists the transactions as they were made, in that order, with who amended, canceled, moved and confirmed what |

A TIME is `now`, a delay such as `+90m` or `+2d`, or an RFC 3339 time such as `2040-03-01T07:00:00+01:00`.

The exit code is 1 for a refusal or a page that isn't published, 2 for a bad command or script, and 3 for a damaged store or a failed read or write. After a 3 or a kill, run the script again: the transactions that it already committed are skipped.

## Scripts

| Line | Meaning |
|-|-|
| `begin NAME by AUTHOR [at TIME]` | Starts a transaction. Its edits become the bundle NAME, which takes effect at TIME, or now |
| `write PAGE TEXT` | Sets a page's text, and publishes it. Each following line that starts with `\|` adds a line of text |
| `replace PAGE OLD => NEW` | Changes the one exact occurrence of OLD in the text that the page has at the transaction's TIME. The first ` => ` divides OLD from NEW. Both are trimmed, and neither can be empty. Several for one page act in order, as one edit |
| `withdraw PAGE` | Unpublishes a page |
| `link PAGE:SLOT TARGET` | Points one of a page's named links at a page |
| `unlink PAGE:SLOT` | Removes that link |
| `amend BUNDLE EDIT` | Sets a waiting bundle's edit of one field, adding one if it has none. EDIT is a `write`, `withdraw`, `link` or `unlink` |
| `amend BUNDLE replace PAGE OLD => NEW` | Changes the one exact occurrence of OLD in the bundle's text for that page |
| `amend BUNDLE drop PAGE[:SLOT]` | Takes that edit out of the bundle |
| `cancel BUNDLE` | Drops a waiting bundle |
| `move BUNDLE to TIME` | Reschedules a waiting bundle. `now` releases it |
| `confirm BUNDLE over CORRECTION on PAGE[:SLOT]` | Lets a bundle undo a text, a withdrawal or a link that was written after it was made. Each old bundle needs its own, even behind one that's confirmed |
| `confirm BUNDLE over CORRECTION in AMENDED on PAGE[:SLOT]` | The same, for an amendment that CORRECTION made in the bundle AMENDED |
| `commit` | Ends the transaction, which is checked as a whole |

A line that starts with `#` is a comment. `amend`, `cancel`, `move` and `confirm` act at once and in order, whatever the transaction's TIME. An amended field counts as newly written, and the bundle's other fields stay as old as they were.

A `replace` is made when it's committed, on what `preview` would show after the transaction's own amendments, cancels and moves. From then on it's a `write` of the whole resulting text, as `timeline` shows, while `log` keeps its lines.

NOTES.md has the finer rules.

### Ties

If the bundle `noon` replaces a phrase in a story that the bundle `morning` has yet to publish, noon carries a copy of that story. A **tie** between the two keeps that copy from leaking. While both wait, a transaction is refused if it cancels morning, amends morning's story by `write`, `withdraw` or `drop`, or leaves noon with an earlier time than morning. No confirmation lifts that.

To end the tie, cancel noon, or amend its text of that page by `write`, `withdraw` or `drop`, in the same transaction if you like. Amending either bundle by `replace` keeps it.

### Swaps

A **swap** happens when a transaction's moves reverse the order of two waiting bundles, so that one directly follows the other's write of a field with a different value. For example, moving an offer past its own withdrawal would leave it up for good. So the transaction has to `confirm` the bundle that now comes second over the other's write, whichever is newer. The refusal prints the line to add.

## How it's stored

The folder has a `journal` that only grows, and a small `head` that says how much of it is committed, with a checksum. There's no daemon: each command first releases whatever has come due. Any number of commands can run at once.

Stop readers before you restore a backup, or a `read` can leave the store damaged. Then restore `head` and `journal` together. An older `head` alone is taken for a crash: the later commits are dropped without a word, and a bundle that they canceled comes out.

A snapshot made of hard links, as by `cp -al news snap`, is a separate store. Whichever folder saves first gets its own copy of the journal.

Stores from earlier versions open as they are. Once this version has saved a transaction in one, a version from before the `replace` edit refuses it as damaged.

## Limits

- Amending any phrase makes that whole text count as newly written. That excuses the rest of it, so a corrected mistake elsewhere in it can come back unconfirmed.
- Sending a canceled bundle's script again says "already committed", and schedules nothing. Give the transaction a new name.
- Each command reads the whole journal into memory. With 20,000 stories of 1 KB, that takes under 0.1 s and about 80 MB, and both grow in step with the journal.
- Readers wait while a script is checked. Adding bundles is usually quick, and 100,000 take under a second. But a transaction that amends, cancels, moves or confirms, or that withdraws or brings back a linked page, takes about 1 ms for each 1,000 waiting bundles. So put a large batch of those in one transaction.
- Edits with different times can't be batched that way. Giving 20,000 linked stories their own expiry times took 105 s, and readers waited meanwhile.
- A `replace` saves the whole resulting text. Making 5,000 separate replaces in a page of 5,000 lines made a journal of 1 GB.
- Dropping many edits from one large bundle slows every later command, by about a second for 10,000 of 20,000.

## What's proved, and what's only tested

`stet prove` proves the claims in the source for every input, and `stet test --scripts` runs the tests.

These are proved of the schedule:
- No bundle is released until the clock has reached its time, and none is still waiting after that.
- No page links to an unpublished story, now or at any scheduled moment.
- An accepted `cancel` removes its bundle, and a moved bundle gets the time of its last `move`. No other bundle is lost, and none is changed unless it's moved or amended.
- A refused or repeated transaction changes nothing, and no commit changes a bundle that has been released.

These are proved of corrections:
- An older write never changes what a correction put there, unless someone confirmed its bundle over that correction.
- However many bundles come between, an older write can't change a field to anything but its newest correction, unless someone confirmed its bundle over that one. Such an overwrite that's already in a store from an earlier version is let be, until its bundle is moved.
- Both of those have an exception: a transaction's own edit can overwrite its own amendments with no confirmation.
- If a transaction moves a bundle past another, so that one directly follows the other's write of a field with a different value, it's accepted only if someone has confirmed that bundle over that write.
- A transaction is refused for a broken link or an unconfirmed overwrite only if the schedule that it asks for has one or the other.

These are proved of `amend` and `replace`:
- Only a bundle whose time hasn't come can be amended. It keeps its name, version, time and place in the schedule. Amending alone releases nothing.
- An amendment changes its own field as asked. The bundle's other fields keep their edits, and don't count as newly written.
- `amend BUNDLE replace` is accepted only if OLD occurs once in that bundle's text, and changes just that phrase.
- A plain `replace` is accepted only if OLD occurs once in the text that the page has at the transaction's time, after its amendments, cancels, moves and earlier `replace` lines. It changes just that phrase, and leaves the transaction's other edits as they were.
- No accepted transaction breaks a tie that was found and still holds: it doesn't cancel the story's own bundle, rewrite or drop that story, or leave the bundle with the copy at an earlier time, unless it ends the tie too. Finding the ties is only tested.

These are proved of the pages:
- The present site has all of each released bundle, applied in order, and nothing else. `read` takes its pages from there, and never from a preview.
- A preview of the future adds exactly the bundles that are due by then.
- A preview of the past has exactly the bundles whose time had come. If the clock was ever set back, it also has any that were released before one of those.
- A page has its stored text and each of its links once, in order of slot, and nothing else. The list of pages has each published page once, whole, in order of name.

These are proved of saving:
- `run` reports a transaction as newly committed only after it has added it to the journal, synced the journal to the disk, and then asked for the head to be replaced.
- A command that opens the store works from the whole journal and the clock's time. If the disk gives back what was written, it gets the same bundles, versions and confirmations as the last command left, with what has come due released.
- Before a reader shows anything, it either asks for the store to be synced or saved, or prints a warning.

Each time a store is opened, the program checks that its checksum matches, no transaction's name appears twice, no link is broken, and no waiting bundle would overwrite a correction unconfirmed. An overwrite with another bundle in between isn't checked then, so that stores from earlier versions open.

These are only tested:
- Commands that run at once take turns, and read the clock during their turn.
- The head is safely replaced, so a commit survives a kill, a power cut or a full disk.
- A sound store opens, even from an earlier version, and damage is noticed. A store and its snapshots stay apart, and replacing a store's folder while it's in use harms neither store.
- A reader records a release before showing it, and a preview of the past has no broken link.
- A `replace` is tied to the bundle that it took its text from, and a store has the same ties each time it's opened. So the rule that no story leaks through a `replace` is tested, by following stories through random transactions.
- A transaction with nothing wrong is accepted, even beside an overwrite that an earlier version left.
- A transaction is refused for a taken name, a page or a link that isn't there, a needless confirmation, a `drop` of nothing, or an amendment that changes nothing or empties its bundle.
- A refusal reports the right one of several faults, lists the right links, ties and confirmations, and counts a phrase correctly.
- Large scripts and long schedules are handled within time limits.
- Scripts and TIMEs are read correctly, and the pages, the timeline and the log are printed correctly, with each bundle's edits in order.
