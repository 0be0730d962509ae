# Reviews

## 2027-01-08, at e6e550b

### Bugs
**1. Reading a hard-linked snapshot destroys the live store.**

```sh
embargo init news
embargo run news <<'END'
begin launch by ann
  write storm Two hurt
commit
begin soon by ann at +2s
  write vote Passed
commit
END
cp -al news snap
printf 'begin toll by bob\nreplace storm Two => Three\ncommit\n' | embargo run news
sleep 2
embargo read snap storm
embargo read news storm
```

The last command should print "Three hurt": `toll` was reported as committed, and all that happened since was a `read` of another folder. Refusing the snapshot would be fair too, as is done when `journal` is a symbolic link.

The `read` of `snap` exited with 0 and no warning. Then `news` gave "the store's files are damaged", and `toll` was gone from its journal, so neither folder has it.

**2. One large batch of moves slows every later command, for good.**

```sh
embargo init news
awk 'BEGIN { for (n = 1; n <= 100000; n++)
  print "begin a" n " by ann at +" n "h\nwrite a" n " Lead\ncommit" }' | embargo run news
awk 'BEGIN { print "begin delay by ann"
  for (n = 1; n <= 100000; n++) print "move a" n " to +" n + 24 "h"
  print "commit" }' | embargo run news
embargo read news front
```

The moves should take seconds, and a `read` about as long as before. README.md advises putting a large batch of moves in one transaction, and names no lasting cost for that. test/busy.sh has a schedule of this size.

The moves took 66 s, and each `read` went from 0.09 s to 37 s. Canceling all the bundles afterwards didn't help. With 20,000, a `read` went from 0.02 s to 0.7 s.

### For the owner to decide
Each of these is as README.md or NOTES.md says, and could still hurt a user. I saw them all.

1. **A waiting `replace` publishes a story that was canceled, dropped or postponed.** `morning` writes "Secret budget, draft" in 6 hours, and `noon` replaces "draft" in 12. After `cancel morning` or `amend morning drop budget`, which are accepted without a word, the story still comes out at noon. That's NOTES.md's open question, and an editor would read its rules 7 and 9 as forbidding it. `move morning to +7d` is refused, but only as an overwrite. With the confirmation that the refusal suggests, the story is out almost a week early.
2. **A waiting `replace` brings back a story that was pulled.** `pull` withdraws a published story in 2 days. `noon` replaces a phrase in it, and confirms `pull` over that. `move pull to now` is accepted without a word. The story goes, comes back at noon, and stays for good. The open question leaves this out, since the `replace` wasn't made on the moved bundle's text.
3. **A waiting `replace` undoes a correction that was hurried, with no confirmation at all.** storm says "Two hurt, polls open at noon". `toll` replaces "Two" with "Three" in 2 days. `noon` replaces "open at noon" with "are open" in 12 hours, and amends `toll` to match. After `move toll to now`, readers see "Three hurt", and at noon "Two hurt" is back. A transaction's own edit needs no confirming over its amendments, even after a move.
4. **Amending any phrase excuses the rest of that text.** In README.md's example, let Bob's amendment fix an unrelated typo in morning's storm. It's accepted, and morning puts "two hurt" back.
5. **Giving linked stories their own expiry times locks readers out.** 20,000 stories each link to the front page, and a script withdraws each at its own hour. That took 55 s, against 0.05 s with no links, and a `read` waited until it ended. README.md gives this cost, but its cure doesn't apply, since one transaction has only one time.
6. **A zero-width space sends a correction to a new page.** `write storm<U+200B> Three hurt` is committed, leaves the mistake on storm, and publishes a second page whose name looks the same. A no-break space there is refused.
7. **Sending a canceled bundle's script again succeeds, and schedules nothing.** It prints "already committed as version 2", and doesn't mention the cancel.

An older `head` alone still lets a canceled bundle out, and an older withdrawal still hides a newer link on its page. The owner has settled both.

### Tried, with no fault found
- 32,000 random transactions on 400 stores, with every kind of line and many equal times, against a separate model in Python. They agreed on each verdict, on the missing confirmations and their order, and on the pages. Sending the 12,088 accepted ones again committed nothing.
- 200 scripts that replace phrases in one story, 8 at a time, with readers, releases and 35 kills. None was lost or made twice.
- A journal that's cut short, missing, padded, a pipe or a symbolic link. A head that's empty, missing or too large. A store reached through a link, one inside another, one that can't be written, a full output, and `log` piped into `run`.
- Names and text that look like script lines, CR LF, a byte-order mark, control characters, bad UTF-8, a script that's cut short, and a story of 15 MB.
- Leap seconds, offsets, impossible dates, and the smallest and largest delays.

I didn't try a clock that jumps, beyond running the project's tests of that, or a power cut, or a store from an earlier version.

## 2027-01-08, a second look, at a910b71

The code is the same as above, so those bugs are still open.

### Bugs
**1. A short schedule for a much-linked page locks readers out for minutes, even after the links are gone.**

```sh
embargo init news
awk 'BEGIN { print "begin vote by ann\nwrite front News\nwrite live Results"
  for (n = 1; n <= 1000; n++) print "write s" n " Story\nlink s" n ":live live"
  print "commit\nbegin over by ann\nwithdraw live"
  for (n = 1; n <= 1000; n++) print "unlink s" n ":live"
  print "commit" }' | embargo run news
awk 'BEGIN { for (n = 1; n <= 365; n++) {
  print "begin on" n " by ann at +" n "d\nwrite live On air\ncommit"
  print "begin off" n " by ann at +" n "d2h\nwithdraw live\ncommit" } }' | embargo run news
embargo read news front
```

The second script publishes `live` for two hours a day, for a year, on a site that has no links left. It should take under a second. README.md says that each such transaction costs about 1 ms for each 1,000 waiting bundles, and here there are 730 of each. They have different times, so they can't be one transaction.

It took 35 s, against 0.03 s if `live` never had links, and a `read` waited until it ended. Each later `read` took 0.1 s. With 20,000 stories in place of 1,000, I stopped it after 14 minutes, and the `read` was still waiting.

**2. Entering a long schedule out of time order slows every later command.**

```sh
embargo init news
awk 'BEGIN { for (n = 100000; n >= 1; n--)
  print "begin a" n " by ann at +" n "h\nwrite a" n " Lead\ncommit" }' | embargo run news
embargo read news front
```

The `read` should take about 0.14 s, as it does when the same schedule is entered earliest first. README.md names no cost for the order.

It took 13 s, and 6 s for a scattered order. With 20,000 entered latest first, it took 0.4 s. This is like the first review's bug 2, but needs no `move`, so try a cure for that on this too.

**3. A `read` can answer from another store, if its folder is moved while a bundle is due.**

```sh
embargo init news
embargo init other
printf 'begin a by ann\nwrite front Theirs\ncommit\n' | embargo run other
printf 'begin a by ann\nwrite front Ours\ncommit\n' | embargo run news
printf 'begin soon by ann at +1s\nwrite vote Passed\ncommit\n' | embargo run news
flock news sleep 2 &  # This stands in for a long run, which has the same effect.
sleep 0.3
embargo read news front &
sleep 0.5
mv news old
mv other news
wait
```

It should print "Ours", as it does when no bundle is due. NOTES.md says "A command stays with the folder that it opened, even if that's moved or another takes its name."

It printed "Theirs", and exited with 0. Without the second `mv`, it said "there's no store there; make one with init", and exited with 2. The harm is small. The test of this rule in src/main.tests accepts either store's pages.

### For the owner to decide
I saw all of these.

1. **After a typo is fixed, postponing a story can silently undo its expiry.** `promo` publishes a page in an hour, and `end` withdraws it in 5. `move promo to +6h` is rightly refused. Now amend a typo in `promo`, and confirm `end` over that, as the refusal asks. The same move is then accepted without a word, and the page stays for good, though someone has just confirmed that it should go.
2. **A reader can spoil a restore.** Copy a backup's `head` over the store's, run a `read` when one of the backup's bundles has come due, and then copy its `journal`. The store is refused as damaged, and has to be restored again. With one local `cp` and three busy readers, it didn't happen in 200 tries. README.md doesn't say to stop readers first.
3. **Small replaces in one long page make a huge store.** A results page has 5,000 lines, and each gets a `replace` in a transaction of its own. That script of 0.4 MB made a journal of 1.3 GB, and a `read` of any page then took 1.7 s and 2.6 GB. README.md says that the whole text is saved, but gives that only as a saving.
4. **Two more large batches cost far more than README.md's figures suggest.** Dropping 50,000 edits from a bundle of 100,000 took 102 s, and the next `read` took 53 s. One transaction that withdraws 100,000 linked stories, timed after 100,000 waiting bundles, took 114 s, or 4.6 s with 20,000 of each.
5. **A script with bare CR line ends does nothing if it starts with a comment.** It prints nothing, and exits with 0.

### Tried, with no fault found
- 676 random stores, each written in turn by four earlier versions (4540673, 9880d7a, ba0c5a8 and 3e99b51) and this one, with 41,000 transactions in all. At each handover, this version gave the same pages, previews, timeline and log, and skipped every transaction that was sent again. On 17,000 transactions, it gave the same answer as ba0c5a8 or 3e99b51, word for word.
- In those runs the built program's clock stood still, landed exactly on bundles' times, and was set back 3,800 times. No bundle was early, late or taken back, `read` agreed with `timeline`, and no preview had a broken link.
- 1,105 runs of `run`, `read` and `init`, with a kill or an error at each file operation in turn. Each script was saved whole or not at all, and a rerun finished it.
- A journal of 2.4 GB, a story of 100,000 lines, a page with 100,000 links, 40 readers at one release, and a reader under a file size limit.
- Delays such as `+1M`, `+1mo`, `+1,5h` and `+1h30`, pages named `help` and `-5C`, scripts from a link or a pipe, closed input and output, and escapes on a real terminal.

I didn't try a real power cut, or several users with different permissions.
