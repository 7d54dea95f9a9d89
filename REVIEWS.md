# Reviews

## 2027-01-06, at 955182b

Each case starts from a new office, made like this:

    parcels init; mkdir ann
    printf 'owner Ada\ncorner a 0 0\ncorner b 40 0\ncorner e 40 30\ncorner d 0 30\n' > ann/west.parcel
    printf 'owner Bo\ncorner b 40 0\ncorner c 80 0\ncorner f 80 30\ncorner e 40 30\n' > ann/east.parcel
    printf 'owner Ed\ncorner p 100 0\ncorner q 140 0\ncorner r 100 30\n' > ann/far.parcel
    parcels commit ann -m "First survey"; parcels checkout bob --all

### Bugs

**1. A parcel that an undo brought back is retired again by an unrelated commit.**

    echo retired | tee ann/far.parcel > bob/far.parcel
    parcels commit bob -m "Retire far"      # saved change 2
    parcels merge ann                       # up to date at change 2
    parcels undo 2 -m "Far stays"           # saved change 3
    parcels merge ann                       # up to date at change 3
    sed -i s/Ada/Flo/ ann/west.parcel
    parcels commit ann -m "Sell west"       # saved change 4

- Right answer: change 4 only sells west, and far stays. Ann's desk was brought up to date while far was retired, so her retirement was "taken as done" (README.md), and desks get an undo "at their next checkout or merge" (the ticket). Saved work isn't overwritten unseen (rule 3). If both make the same sale in place of the same retirement, the second merge does print `replaced far`, and the undo stands.
- What it did: change 4 also retires far, with exit 0 and no warning. The report falls from 3000 to 2400 m2. `checkout ann --all` in place of each merge does the same.

**2. After a merge, a parcel that both sides added alike still counts as a new one.**

    printf 'owner Di\ncorner x 300 0\ncorner y 310 0\ncorner z 300 10\n' | tee ann/shed.parcel > bob/shed.parcel
    parcels commit bob -m "Add shed"        # saved change 2
    parcels merge ann                       # up to date at change 2

Ann now has the office's exact text. Two separate things go wrong from here:

- Run `undo 2 -m x` and `merge ann`, and then have Ann sell far and commit. The merge should print `removed shed`, for the reasons in bug 1, as it does if the first merge is replaced by `checkout ann --all`. It only printed `up to date at change 3`, and her sale also added shed again, with exit 0.
- Or have Ann change shed's owner and commit. That should be saved, since nobody has changed shed since her merge (rule 6). It was refused with exit 1, as "changed in the office since being checked out: shed". `merge ann --prefer desk` then refused too, with a clash over the whole parcel.

### For the owner to decide

Each of these was seen, and could hurt a user. README.md or NOTES.md names all but the third and fourth.

1. **An undo believes a damaged record, and `verify` passes it.** Sell far as change 2, and alter `q 140` to `q 149` in the `before` text of history/000002.json. `undo 2` saves a boundary that far never had, and `verify` finds nothing wrong before or after.
2. **Even the latest change can't always be undone,** though the ticket has no such exception. Redraw far as `c 80 0`, `q 140 0`, `f 80 30`, so that it shares east's line. `undo 2` is refused over that line, and so is committing far's old text. So is undoing one commit that adds a parcel along west and sells far.
3. **A merge can bend one side of a line that's shared on the desk.** Bob adds `corner m 20 25` between west's e and d, and commits. Ann sells west, and adds north along the straight line from d to e. Her merge and commit both succeed, and leave 100 m2 between the two, with no warning.
4. **A lost latest record is blamed on the parcel files.** Sell far as change 2, and delete history/000002.json, as an incomplete backup might. `verify --repair` takes the saved sale back, leaving it only in set-aside/, and doesn't say that a record may be missing.
5. **An undo can leave a gap.** Retire east, bend west's side through `m 35 15`, and undo the retirement. It's saved with 75 m2 between them, and no warning.
6. **A cut-off undo can be made twice.** Kill `--pause-after 6 undo 2`, have Bob make change 2's sale again, and run the undo again. It takes Bob's sale back.
7. **A later comment blocks an undo.** Move the fence, and then commit just a comment in west. Undoing the move is refused.
8. **An editor's old text undoes a colleague's sale,** if it's saved after a checkout and committed. The owner has already accepted this one.

### What else was tried, with no bug found

- Odd numbers and change numbers, byte-order marks, CR LF, control characters and a 248-byte name.
- Cut-short records, parcels and desk files; links, a pipe and a folder among the copies; nested desks and offices; full and closed output; `run` with odd arguments, a signal, an altered snapshot and an undo inside it; and the drill.
- About 3,700 random merges, checked for panics, lost lines and changes on a second merge. Comments were only checked where neither side turned or reversed the file.
- Three desks, an undoer and a reader at once, for 2,129 changes and about 800 kills. No reader saw half a move, and no saved change was lost.
- 100,489 parcels, and an outline of 20,000 corners. The slowest command took 12 s.

Power cuts and sharing between Unix users weren't tried.

### What's called proved

In a scratch copy, `stet prove` still passed with these five slips, so README.md now says less of each. `stet test` caught the first three, but not the last two. The committed program has none of them.

- An undo reads the latest record in place of the one that was asked for.
- An undo refuses every change but the first.
- A merge takes the desk's copy as the starting version, and so drops its sale.
- A repair sets every file aside as west.parcel, each over the last.
- A file whose name begins with 9 isn't recognized as a parcel's.

## 2027-01-06, at 64faf9f

This review looked where the one above didn't. The code is the same, so that one's bugs are still open. Each case starts from the same new office as above, unless it says otherwise.

### Bugs

**1. A commit says that the office has an edit that it has never had, and the desk then loses it.**

    cp -a office trial                                  # a copy to practice on
    sed -i s/Ada/Flo/ ann/west.parcel
    parcels --office trial commit ann -m "Sell west"    # saved change 2
    parcels commit ann -m "Sell west"

- Right answer: the second commit saves the sale, or else is refused and names west. The copy isn't any version that this office has had, and a change is either refused or goes through (rules 3 and 6).
- What it did: it printed "nothing to commit: the office has all of the desk's edits" and exited with 0, and `report` still gave west to Ada. `status` said "nothing to commit" too. `merge ann` then put Ada back in the copy, with just `replaced west`.
- The same happens with one office that's restored from a backup. Copy the office, commit the sale, put the copy in its place, and commit again: the answer is that the office has it all. `checkout ann` then overwrites the only text of the sale that's left.
- It also happens if a new parcel is first committed to an unrelated office by mistake. The right office "has" it, and the next checkout removes it.

**2. `plot` puts a parcel's name on its neighbor's land, or hides it.** Here yard is an L around two sides of house.

    printf 'owner Di\ncorner g 0 100\ncorner h 40 100\ncorner i 40 110\ncorner j 10 110\ncorner k 10 140\ncorner l 0 140\n' > ann/yard.parcel
    printf 'owner Flo\ncorner j 10 110\ncorner i 40 110\ncorner m 40 140\ncorner k 10 140\n' > ann/house.parcel
    parcels commit ann -m "Two lots"; parcels plot

- Right answer: each name is on its own parcel, since nothing else on the map says which is which.
- What it did: "yard" is at x 139, y 193, well inside house, which covers x 91 to 306 and y 20 to 234. So house has two names, and yard has none. If the L is named farm, house is painted over that name, and it can't be seen at all.

**3. Reports can keep a commit waiting for minutes.** Import a grid of 316 by 316 square parcels, which is 99,856. Run `while :; do parcels report > /dev/null; done` in two shells, as a batch of reports might. Then commit one new comment, several times, a few seconds apart.

- Right answer: each commit takes seconds. Commands "take turns at the office" (NOTES.md), and snapshots don't hold up commits (rule 7). Alone, a report takes 3 s and this commit takes 1 s.
- What it did: five commits took 74, 2, 7, 92 and 6 s, and 42 reports finished during the slowest. With three shells, seven commits took at most 3 s each. The eighth waited for 154 s and 74 reports, until the shells stopped. All were saved in the end.

**4. A large checkout or merge hangs if its reader uses the same desk.**

    for i in $(seq 10000); do
      printf "owner Di\ncorner x$i $i 100\ncorner y$i $i 110\ncorner z$i $i.5 100\n" > ann/lot$i.parcel
    done
    parcels commit ann -m Lots; parcels checkout bob --all
    sed -i s/Di/Flo/ ann/lot*; parcels commit ann -m Sales
    parcels checkout bob | { read first; parcels status bob; cat; }

- Right answer: it ends in seconds. The copies are all replaced by the time they're named, and one after the other, the two commands take 2 s.
- What it did: `status` said that it was waiting for the lock on bob, and neither had ended when they were killed after 90 s. `merge bob` in place of the checkout hangs too. So does a reader that checks out the neighbors of the first copy that's named.

### For the owner to decide

Each of these was seen. Neither README.md nor NOTES.md names them.

1. **A report deletes a folder that a user has put in snapshots/.** After `cp -a office/parcels office/snapshots/year-end`, the next `report` removes that folder and any notes in it, and says nothing.
2. **Checked-out copies have mode 0600, even with `umask 002`.** A copy that was opened up by `chmod` goes back to 0600 when a checkout replaces it. That would keep a colleague out of a shared desk. The office's own files and folders do follow the umask.
3. **Some strays stop an office, and `verify --repair` fails on them too,** with exit 3: a folder in staging/ that has anything in it, and a parcel file that was replaced by a symbolic link. The error does name the stray.
4. **`log` of a misspelled name prints nothing and exits with 0,** as in `log wset` or `log west.parcel`.
5. **A message can pass for an edit in `log`.** A comment in far, committed with `-m "retires west"`, is listed as `retires west` and `edits far`, with the same indent.

### What else was tried, with no bug found

- About 3,600 runs of `commit`, `undo`, `checkout`, `merge`, `report` and `verify --repair` under strace, with an I/O error, a full disk or a kill at each real file call. No reader saw half a change, no failed flush went unreported, and running the command again always ended as a clean run does. A failed write to standard output exits with 101, and not 3.
- The order of a real commit's flushes and renames, which is as README.md says.
- 15,000 random pairs of winding outlines on a small grid, against exact geometry that was written for this review. Both found the same 9,444 faults.
- Comments in about 2,500 merged copies, where either side may also have turned or reversed the file. None was lost or doubled. A removed one only came back where the other side had moved it, as NOTES.md allows.
- Names that aren't UTF-8, for files, folders and `$USER`; desk paths that reach the office by `..` or a dangling link; an old intent put back in history/; a lost middle record; and a `run` that leaves a process behind.
- 99,856 parcels with only 256 file descriptors, `status` and `show` where all 20,000 corners differ, and two crossed combs of that size. The slowest took 9 s.

Real power cuts, network disks and running as a second Unix user still haven't been tried. What's called proved wasn't checked again.
