# Reviews

## 2027-01-08, at e6e550b

### Bugs
**1. Reading a hard-linked snapshot destroys the live store.**

```sh
embargo init news
embargo run news <<'END'
begin launch by ann
  write storm Two hurt
commit
begin soon by ann at +2s
  write vote Passed
commit
END
cp -al news snap
printf 'begin toll by bob\nreplace storm Two => Three\ncommit\n' | embargo run news
sleep 2
embargo read snap storm
embargo read news storm
```

The last command should print "Three hurt": `toll` was reported as committed, and all that happened since was a `read` of another folder. Refusing the snapshot would be fair too, as is done when `journal` is a symbolic link.

The `read` of `snap` exited with 0 and no warning. Then `news` gave "the store's files are damaged", and `toll` was gone from its journal, so neither folder has it.

**2. One large batch of moves slows every later command, for good.**

```sh
embargo init news
awk 'BEGIN { for (n = 1; n <= 100000; n++)
  print "begin a" n " by ann at +" n "h\nwrite a" n " Lead\ncommit" }' | embargo run news
awk 'BEGIN { print "begin delay by ann"
  for (n = 1; n <= 100000; n++) print "move a" n " to +" n + 24 "h"
  print "commit" }' | embargo run news
embargo read news front
```

The moves should take seconds, and a `read` about as long as before. README.md advises putting a large batch of moves in one transaction, and names no lasting cost for that. test/busy.sh has a schedule of this size.

The moves took 66 s, and each `read` went from 0.09 s to 37 s. Canceling all the bundles afterwards didn't help. With 20,000, a `read` went from 0.02 s to 0.7 s.

### For the owner to decide
Each of these is as README.md or NOTES.md says, and could still hurt a user. I saw them all.

1. **A waiting `replace` publishes a story that was canceled, dropped or postponed.** `morning` writes "Secret budget, draft" in 6 hours, and `noon` replaces "draft" in 12. After `cancel morning` or `amend morning drop budget`, which are accepted without a word, the story still comes out at noon. That's NOTES.md's open question, and an editor would read its rules 7 and 9 as forbidding it. `move morning to +7d` is refused, but only as an overwrite. With the confirmation that the refusal suggests, the story is out almost a week early.
2. **A waiting `replace` brings back a story that was pulled.** `pull` withdraws a published story in 2 days. `noon` replaces a phrase in it, and confirms `pull` over that. `move pull to now` is accepted without a word. The story goes, comes back at noon, and stays for good. The open question leaves this out, since the `replace` wasn't made on the moved bundle's text.
3. **A waiting `replace` undoes a correction that was hurried, with no confirmation at all.** storm says "Two hurt, polls open at noon". `toll` replaces "Two" with "Three" in 2 days. `noon` replaces "open at noon" with "are open" in 12 hours, and amends `toll` to match. After `move toll to now`, readers see "Three hurt", and at noon "Two hurt" is back. A transaction's own edit needs no confirming over its amendments, even after a move.
4. **Amending any phrase excuses the rest of that text.** In README.md's example, let Bob's amendment fix an unrelated typo in morning's storm. It's accepted, and morning puts "two hurt" back.
5. **Giving linked stories their own expiry times locks readers out.** 20,000 stories each link to the front page, and a script withdraws each at its own hour. That took 55 s, against 0.05 s with no links, and a `read` waited until it ended. README.md gives this cost, but its cure doesn't apply, since one transaction has only one time.
6. **A zero-width space sends a correction to a new page.** `write storm<U+200B> Three hurt` is committed, leaves the mistake on storm, and publishes a second page whose name looks the same. A no-break space there is refused.
7. **Sending a canceled bundle's script again succeeds, and schedules nothing.** It prints "already committed as version 2", and doesn't mention the cancel.

An older `head` alone still lets a canceled bundle out, and an older withdrawal still hides a newer link on its page. The owner has settled both.

### Tried, with no fault found
- 32,000 random transactions on 400 stores, with every kind of line and many equal times, against a separate model in Python. They agreed on each verdict, on the missing confirmations and their order, and on the pages. Sending the 12,088 accepted ones again committed nothing.
- 200 scripts that replace phrases in one story, 8 at a time, with readers, releases and 35 kills. None was lost or made twice.
- A journal that's cut short, missing, padded, a pipe or a symbolic link. A head that's empty, missing or too large. A store reached through a link, one inside another, one that can't be written, a full output, and `log` piped into `run`.
- Names and text that look like script lines, CR LF, a byte-order mark, control characters, bad UTF-8, a script that's cut short, and a story of 15 MB.
- Leap seconds, offsets, impossible dates, and the smallest and largest delays.

I didn't try a clock that jumps, beyond running the project's tests of that, or a power cut, or a store from an earlier version.
