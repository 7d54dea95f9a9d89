# Reviews

## 2027-01-06, at 955182b

Each case starts from a new office, made like this:

    parcels init; mkdir ann
    printf 'owner Ada\ncorner a 0 0\ncorner b 40 0\ncorner e 40 30\ncorner d 0 30\n' > ann/west.parcel
    printf 'owner Bo\ncorner b 40 0\ncorner c 80 0\ncorner f 80 30\ncorner e 40 30\n' > ann/east.parcel
    printf 'owner Ed\ncorner p 100 0\ncorner q 140 0\ncorner r 100 30\n' > ann/far.parcel
    parcels commit ann -m "First survey"; parcels checkout bob --all

### Bugs

**1. A parcel that an undo brought back is retired again by an unrelated commit.**

    echo retired | tee ann/far.parcel > bob/far.parcel
    parcels commit bob -m "Retire far"      # saved change 2
    parcels merge ann                       # up to date at change 2
    parcels undo 2 -m "Far stays"           # saved change 3
    parcels merge ann                       # up to date at change 3
    sed -i s/Ada/Flo/ ann/west.parcel
    parcels commit ann -m "Sell west"       # saved change 4

- Right answer: change 4 only sells west, and far stays. Ann's desk was brought up to date while far was retired, so her retirement was "taken as done" (README.md), and desks get an undo "at their next checkout or merge" (the ticket). Saved work isn't overwritten unseen (rule 3). If both make the same sale in place of the same retirement, the second merge does print `replaced far`, and the undo stands.
- What it did: change 4 also retires far, with exit 0 and no warning. The report falls from 3000 to 2400 m2. `checkout ann --all` in place of each merge does the same.

**2. After a merge, a parcel that both sides added alike still counts as a new one.**

    printf 'owner Di\ncorner x 300 0\ncorner y 310 0\ncorner z 300 10\n' | tee ann/shed.parcel > bob/shed.parcel
    parcels commit bob -m "Add shed"        # saved change 2
    parcels merge ann                       # up to date at change 2

Ann now has the office's exact text. Two separate things go wrong from here:

- Run `undo 2 -m x` and `merge ann`, and then have Ann sell far and commit. The merge should print `removed shed`, for the reasons in bug 1, as it does if the first merge is replaced by `checkout ann --all`. It only printed `up to date at change 3`, and her sale also added shed again, with exit 0.
- Or have Ann change shed's owner and commit. That should be saved, since nobody has changed shed since her merge (rule 6). It was refused with exit 1, as "changed in the office since being checked out: shed". `merge ann --prefer desk` then refused too, with a clash over the whole parcel.

### For the owner to decide

Each of these was seen, and could hurt a user. README.md or NOTES.md names all but the third and fourth.

1. **An undo believes a damaged record, and `verify` passes it.** Sell far as change 2, and alter `q 140` to `q 149` in the `before` text of history/000002.json. `undo 2` saves a boundary that far never had, and `verify` finds nothing wrong before or after.
2. **Even the latest change can't always be undone,** though the ticket has no such exception. Redraw far as `c 80 0`, `q 140 0`, `f 80 30`, so that it shares east's line. `undo 2` is refused over that line, and so is committing far's old text. So is undoing one commit that adds a parcel along west and sells far.
3. **A merge can bend one side of a line that's shared on the desk.** Bob adds `corner m 20 25` between west's e and d, and commits. Ann sells west, and adds north along the straight line from d to e. Her merge and commit both succeed, and leave 100 m2 between the two, with no warning.
4. **A lost latest record is blamed on the parcel files.** Sell far as change 2, and delete history/000002.json, as an incomplete backup might. `verify --repair` takes the saved sale back, leaving it only in set-aside/, and doesn't say that a record may be missing.
5. **An undo can leave a gap.** Retire east, bend west's side through `m 35 15`, and undo the retirement. It's saved with 75 m2 between them, and no warning.
6. **A cut-off undo can be made twice.** Kill `--pause-after 6 undo 2`, have Bob make change 2's sale again, and run the undo again. It takes Bob's sale back.
7. **A later comment blocks an undo.** Move the fence, and then commit just a comment in west. Undoing the move is refused.
8. **An editor's old text undoes a colleague's sale,** if it's saved after a checkout and committed. The owner has already accepted this one.

### What else was tried, with no bug found

- Odd numbers and change numbers, byte-order marks, CR LF, control characters and a 248-byte name.
- Cut-short records, parcels and desk files; links, a pipe and a folder among the copies; nested desks and offices; full and closed output; `run` with odd arguments, a signal, an altered snapshot and an undo inside it; and the drill.
- About 3,700 random merges, checked for panics, lost lines and changes on a second merge. Comments were only checked where neither side turned or reversed the file.
- Three desks, an undoer and a reader at once, for 2,129 changes and about 800 kills. No reader saw half a move, and no saved change was lost.
- 100,489 parcels, and an outline of 20,000 corners. The slowest command took 12 s.

Power cuts and sharing between Unix users weren't tried.

### What's called proved

In a scratch copy, `stet prove` still passed with these five slips, so README.md now says less of each. `stet test` caught the first three, but not the last two. The committed program has none of them.

- An undo reads the latest record in place of the one that was asked for.
- An undo refuses every change but the first.
- A merge takes the desk's copy as the starting version, and so drops its sale.
- A repair sets every file aside as west.parcel, each over the last.
- A file whose name begins with 9 isn't recognized as a parcel's.
