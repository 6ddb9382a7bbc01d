# Reviews

The five bugs below have been fixed since, and NOTES.md and README.md have the owner's decisions.

## 2027-01-09, at dd7b8c5
I found two bugs, both in locking. Neither loses a bid or gives a wrong winner or price.

### Bugs
1. **`close` waits 30 seconds for each busy listing in turn, and holds back other results meanwhile.**
   ```sh
   for x in a b c d; do
     lastbid sell $x --opening 1 --for 1s
     flock market/private/locks/$x sleep 125 &
   done
   lastbid sell e --opening 1 --for 1s
   sleep 2; time lastbid close
   ```
   - Right: it ends in about 30 seconds, with e's result written. NOTES.md says "A command waits up
     to 30 seconds for its locks", and README.md that a command which is kept waiting for one listing
     doesn't hold up the others.
   - Seen: it took 120 seconds and exited 3. Nobody had locked e, but results/e.txt appeared only at
     the end. One suspended plain `show` in place of the `flock`s did the same. At that rate, a Ctrl-Z
     in a market of 100 listings makes each `close` from cron take 50 minutes once they've expired.
   - `withdraw` can pass the limit too. List lamp `--for 1h` and vase `--for 2h`, run
     `bid ann lamp=5 vase=5`, and hold vase's lock for 25 seconds and lamp's for 58. `withdraw vase`
     gave up after 55 seconds.
2. **A plain `show` can run out of open files when only one auction is open** (minor). List 1,100
   items with one `--until`, and another `--for 1h`. Once the 1,100 have expired, and before any other
   command, run `ulimit -n 1024; lastbid show`.
   - Right: the one open auction, and exit 0. README.md and NOTES.md say that it needs a file for
     each *open* listing, and a few more.
   - Seen: "too many files are open", exit 3, and no listing. A second `show` worked.

### For the owner to decide
I saw each of these. They're documented or look deliberate, but could hurt someone.
- **A seller can't always withdraw a listing that has no bids** (the open question in NOTES.md). With
  lamp and vase listed with one `--until`, `bid ann lamp=20 vase=2` makes `withdraw vase` exit 1, for
  a reason that the ticket doesn't have. After `bid bo lamp=30`, ann leads the mistyped vase at 1.00.
  In a market from before `withdraw`, it was also refused for unlike listings (`--for 100s` and
  `--for 90s`) in their last stretch, though the ticket says that old listings can be withdrawn.
- **Rule 7 doesn't cover listings made with `--for`,** as in README.md's first example. Two sales with
  the same `--for` have deadlines a few milliseconds apart, so they aren't alike. The waiting one can
  be due to close first, and can be withdrawn.
- **Someone can keep another person's auction open without bidding in it.** mal lists d1 to d8 with
  `--opening 0.01 --for 1h --extension 2h`, and leads each. In vase's last stretch,
  `revise mal d1 vase=101` extends vase, and `revise mal d1` drops it again. Doing that for each in turn
  kept vase, with a 2-second extension, open for 10 seconds more, with no new line in its history.
  It costs one throwaway listing for each extension, and there's no limit on those. That keeps to
  rule 8's count, but not to its opening words.
- **Removing a settled listing's private file can freeze an open auction.** ann bids `a=5 b=5`, loses
  a and leads b. Once a has its result, remove private/listings/a. `bid cy b=50` then exits 3, and b
  is sold to ann for 1.00. NOTES.md mentions only what such a removal does to `mine`.
- **Results aren't always there "for anyone to read".** Under `umask 077` they get mode 600. If
  results/ is a link to a folder outside the market, such as a web server's, none is written, and
  `sell`, `close` and a plain `show` exit 3.
- **Anyone can withdraw anyone's listing,** as the ticket accepts, and its name can't be used again.

### Tried, with nothing found
- Odd amounts, times, lengths, titles, names and market paths; empty, closed and CRLF input; closed
  and full output; a market behind a link, and one inside another.
- Listing files cut short at every length, a damaged journal, and INT, TERM and HUP during a wait.
- Markets saved by two older builds, with withdrawals in them.
- 15 markets with real deadlines and 8 racing processes: about 7,700 bids, revisions, withdrawals and
  reads, 300 of them killed. No accepted bid was lost, nobody won twice or paid over their maximum,
  and each "sold" or "withdrawn" that was printed matched the result file.
- 400 buyers who each want the same 400 items (0.3 s for the last bid), and 24 processes on 300
  listings for 45 seconds (none gave up, and the slowest took 9 s).
- Not tried: setting the real clock back, power cuts, a full disk, or a second Unix account.

## 2027-01-09, second review, at 2ecbfad
I found three more bugs. The code hasn't changed since the review above, so its two are still open.

### Bugs
1. **If the market is switched during a bid, the bid overwrites the other market's listing, and
   accepted bids there are lost.** The `strace` only slows the bid down.
   ```sh
   lastbid -m sat sell lamp --opening 1 --for 1h
   lastbid -m sun sell lamp --opening 50 --for 1h
   lastbid -m sun bid zed lamp=90      # accepted: zed leads lamp
   ln -s sat market
   strace -o /dev/null -e inject=pwrite64:delay_enter=1s:when=1 lastbid bid ann lamp=5 &
   sleep 0.5; ln -sfn sun market; wait
   lastbid -m sun show lamp
   ```
   - Right: zed still leads Sunday's lamp at 50.00, and ann's bid counts on Saturday's or fails. Rule
     5 says that an accepted bid isn't lost, "whatever else is running".
   - Seen: ann's bid exits 0 with no warning, and she leads in both markets at 1.00. Sunday's lamp
     now has Saturday's terms, deadline and history, and zed's bid is gone.
   - With no `strace` and one loop of bids running, 25 switches in 100 did this. It needs no link:
     `mv market old` during the slowed bid, and then a new sale and bid on lamp, lost those too.
2. **A plain `show` isn't always one consistent picture.** The `flock` only slows it down.
   ```sh
   lastbid sell lamp --opening 1 --for 1h; lastbid sell rug --opening 1 --for 1h
   flock market/private/locks/rug sleep 3 &
   sleep 0.2; lastbid show > seen &
   sleep 0.5; lastbid sell lantern --opening 1 --for 1h
   lastbid bid ann lamp=5 lantern=5; lastbid bid bo lamp=9
   wait; cat seen
   ```
   - Right: the market as it stood at some moment, as README.md and the owner's decision in NOTES.md
     say. So if bo leads lamp, lantern is there too, led by ann.
   - Seen: bo leads lamp at 6.00, rug has no bids, and there's no lantern. That's half of a ripple,
     and ann seems to lead nothing. With no `flock`, 300 listings and a loop of such sales and bids,
     12 of 278 `show`s were like that. Nothing wrong is saved.
3. **`withdraw` can panic on another listing's damaged file** (minor). List a and v with one
   `--until`, and run `bid ann a=5 v=5`. Change the last byte of private/listings/a from 0 to 4, and
   run `withdraw v`.
   - Right: a message and exit 3, as README.md gives for a damaged file. `show a`, `mine ann` and
     `bid bo a=9` all notice this damage and exit 3.
   - Seen: "stopped: Range at src/listing.stet:289", a stack trace, and exit 101.

### For the owner to decide
I saw each of these.
- **A leader can shut out all rivals where the hard limit on open files is low.** List vase and 1,200
  throwaways. Under `ulimit -n 1024`, mal bids on vase and then d0 to d599, and mel on d599 to d1199.
  Both are accepted, but `bid bo vase=100` needs all 1,201 locks and exits 3. vase was sold to mal for
  1.00. The notes give the cost in files, but not that other buyers control it.
- **A result file beside an open listing hides it, with no warning.** If results/lamp.txt is already
  there, as after copying in an older market's results, a plain `show` leaves lamp out, bids on it are
  accepted, and its real result is never written. After private/ was restored from a backup, a lamp
  whose result said `withdrawn` took a bid.
- **Removing a lock file that's in use loses an accepted bid.** With ann's bid slowed as in bug 1, I
  removed private/locks/lamp and ran `bid bo lamp=50`. Both were told that they led, and bo's bid was
  gone. Someone who's told "lamp is busy" may well try this, and README.md doesn't warn against it.
- **A copy that leaves out empty folders doesn't work.** Without private/journal/, which is normally
  empty, `bid`, `show` and `close` exit 3.

### Tried, with nothing found
- 20,000 random commands through the built program, against a new model, with the clock that it saw
  moved both ways. Exit codes, refusals, deadlines, histories, `mine` and result files all matched.
- 2,432 runs over all seven commands, with a file call made to fail as on a full or failing disk (once,
  or from then on), or with a kill. Each change was whole or absent, as its exit code said.
- Each one-bit change to a listing's file. Only bug 3 gave a panic.
- Eight first sales at once in a new market, and then eight `close`s at once, with the longest names.
- One group of 5,000 listings: bidding, revising, `mine` and closing each took under 3 seconds.
- Names such as `help`, repeated options, joined emoji in a title, and piping `show` into `bid`.
- Not tried: real power cuts, or a second Unix account.
