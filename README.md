# parcels

A survey office keeps each parcel of land in its own text file, so moving one boundary means changing every parcel that shares it. This program commits those edits as one change. The change survives crashes, nobody reads half of it, and it's refused if it would overwrite a colleague's work or leave neighbors disagreeing.

It runs on Linux. Build it with `stet build -o parcels`, and put that file on your PATH.

## Moving a boundary

The *office* is the folder that has the committed parcels and their history. A *desk* is any folder outside it where you edit copies. Run these examples in order, in an empty folder. First, Ann makes an office and commits two parcels from her desk.

    $ parcels init
    $ mkdir ann
    $ printf 'owner Ada\ncorner a 0 0\ncorner b 40 0\ncorner c 0 30\n' > ann/west.parcel
    $ printf 'owner Bo\ncorner b 40 0\ncorner d 40 30\ncorner c 0 30\n' > ann/east.parcel
    $ parcels commit ann -m "First survey"
    saved change 1

A parcel's file has one `owner NAME` line, and three or more `corner NAME EAST NORTH` lines in order around its outline. Coordinates are in meters, with up to three decimal places, and lines that begin with `#` are comments. Parcels that use the same corner name share that corner.

Bob checks out west and its neighbors, and moves corner c. His commit is refused until both parcels have the move.

    $ parcels checkout bob --neighbors west
    checked out 2 parcels at change 1
    $ sed -i 's/c 0 30/c 2.5 30/' bob/west.parcel
    $ parcels commit bob -m "Move the fence"
    parcels: refused: neighbors disagree about a shared corner:
      east has c at 0.000 30.000
      west has c at 2.500 30.000
    $ sed -i 's/c 0 30/c 2.5 30/' bob/east.parcel
    $ parcels commit bob -m "Move the fence"
    saved change 2

A change is also refused if a new or redrawn outline crosses or touches itself, or overlaps another parcel. To add a parcel, put a new file on your desk. To retire one, replace its copy's text with the word `retired`.

## Merging with a colleague's work

Ann now records a sale, but her copy of west is *stale*, because Bob has committed a newer version. A merge combines the two on her desk, for her to look over and commit.

    $ sed -i 's/Ada/Cy/' ann/west.parcel
    $ parcels commit ann -m "Sell west"
    parcels: refused: changed in the office since being checked out: west
    $ parcels merge ann
    replaced east
    merged west
    up to date at change 2
    $ parcels commit ann -m "Sell west"
    saved change 3
    $ parcels report
    parcel             owner  corners  area (m2)
    east               Bo           3     562.50
    west               Cy           3     600.00
    total at change 3                    1162.50

If both sides changed the same thing differently, the merge lists the clashes and changes no copy. Add `--prefer desk` or `--prefer office` to choose between two owners or two positions. For any other clash, edit your copy and merge again.

A checkout or a merge also updates your unedited copies, and names those that it changes. **Save your copies before you run one, and reload them in your editor afterward.**

## The other commands

| Command | What it does |
|-|-|
| `status DESK` | It shows the desk's edits, and whether a commit would be refused. |
| `log [PARCEL]`, `show CHANGE` | They list the changes, and print what one of them did. |
| `undo CHANGE -m MESSAGE` | It saves a new change that takes an earlier one back, unless that would lose later work or break a commit's rules. |
| `report`, `plot` | They print the owners and areas, or an SVG map. Add `--at CHANGE` to see the office as it was then. |
| `run PROGRAM` | It runs your program with a snapshot of the parcels in `$PARCELS_SNAPSHOT`, which holds still while others commit. |
| `verify` | It finds parcel files that were altered by hand, and `--repair` sets them aside and restores the committed ones. |
| `drill FOLDER` | It kills real commits and their recoveries at each step, in a scratch office, and checks what's left. |

The office is the folder in `--office` or `$PARCELS_OFFICE`, or else ./office. To share one between users, make its folder setgid to their group, and have them use `umask 002`.

The exit code is 1 for a refused change or merge, 2 for a wrong command line and 3 for any other trouble. If a commit or a merge is cut off, run it again before you edit more. That never makes a change twice. [NOTES.md](NOTES.md) has the exact rules.

## Limits

**At a desk**
- The program can't see your editor. If that saves its old text over a copy that was replaced, committing it undoes your colleague's work. What it writes through a descriptor to a removed or replaced copy is lost. A checkout or merge that fails or is cut off may name no copies, so reload them all then.
- A copy that came from another office, such as a practice copy, or from before a backup was restored, is refused. But that check can't notice a retirement that went there, or an edit to a text that this office once had, which the next checkout replaces. Make such edits again.
- A checkout or merge can bend a neighbor away from a parcel that your desk adds, and the commit then leaves a gap.
- A checkout or merge that names thousands of copies hangs if the reader of its output uses the same desk.
- Checked-out copies have mode 0600, whatever your umask is.

**In the office**
- `verify` can't tell altered files from a missing latest record, and a repair would take that saved change back. So check the number of the last change that it gives, and restore any later record to history/ first. If that change's parcel files were lost too, nothing shows that it was made.
- If an undo is cut off, look at `log` before you run it again. If a colleague has since made the same change, a second run undoes that too.
- A report deletes any folder of your own that you put in snapshots/.
- A folder with files in staging/, or a parcel file that's a symbolic link, stops reports and repairs until you remove it.
- `log` prints nothing for a misspelled name, and a message there can look like an edit.
- Sharing an office between Unix users, or over a network disk, hasn't been tried. The drill doesn't cut the power.

**Speed.** Each commit reads the whole office. With 100,000 parcels, a commit took 0.7 s, a report 2.5 s, and undoing a fence move 1 to 1.5 s. Importing them all, undoing that, or merging 10,000 stale copies took 6 to 9 s. Checking the ground added at most 1.5 s, even for thin or nested parcels or outlines of 20,000 corners, and merging such an outline took 0.4 s.

## What's proved, and what's only tested

What's proved holds for every input on which the program doesn't panic, and `stet prove` checks it. What's only tested has been tried by `stet test --scripts`, on examples, on random cases and on a simulated disk that fails.

### Which changes go through

**It's proved** that a change is approved just when it keeps these rules:
1. No edited copy is stale.
2. No edited copy shares a line with an unedited one, if the office no longer has that line.
3. No corner is left with two positions, and no position with two names.
4. No shared line is left with one side, unless the change only retires parcels or the line is excused. Only an undo can excuse a line, and only if it had one side before the change that's being undone.
5. The search of the history finds no retirement of a name that the office has never had.
6. The check of the ground finds no fault in a parcel that's added or redrawn. That check never overflows.

An approved change makes every edit, only replaces versions that its surveyor started from, and leaves other parcels alone. A refusal names just what breaks the rule.

**It's only tested** that the search and the check of the ground find the right things, that corners are read correctly from a file, that a refusal is printed as it was found, and that approval never panics.

### Commits and crashes

**It's proved** that the edits that are found on the desk are the ones that are checked, recorded and installed. A refused change isn't written, and `saved` is only reported after success. The new versions and a record of the change are flushed before any parcel is touched, and the record is only marked finished once they're all in place and flushed. Recovery takes the lock, and finishes every unfinished record that it finds in the same order.

**It's only tested** that this order survives crashes, so that readers see all of a change or none, a saved one stays saved, and none is made twice. The tests try a kill, a power cut and an error at each file operation, during recovery too, and with several commands at once. It's also only tested that the lock keeps others out, that waiting commands go in order, and that records are found and read back as they were written.

### Desks and merges

**It's proved** that no edited copy is left out of a commit. A checkout only discards a copy that's just as it was checked out, from a text that the search of the history accepted, or the `retired` marker of a retirement that was committed or found done. It never writes over a file. An edit is only taken as done if it asks for just what the office has, and a cut-off commit's edits only if that commit is found to have taken effect. A copy is flushed before the desk records that it starts from another version.

A merge plans a new text for every stale copy and no other, and its owner and positions come from the two sides. The rules that choose those keep either side's new value, unless it's noted as dropped. A merge commits nothing, and apart from finishing cut-off commands, it changes no copy until it has a plan for them all. A merged text is flushed first, and only replaces the very text that was merged. That it reads back as the combined owner and corners is **checked on every merge.**

**It's only tested** that a merge loses no edit, even a sale, and that it finds the right clashes, keeps the corners in order, keeps comments and changes nothing the second time. It's also only tested that the right files count as copies, that a checkout writes and names the right ones, that the search accepts just the texts that the office has had, and that every done edit is found. The same goes for a desk's recovery after a crash, and for a copy that's saved while a command runs.

### Undos

**It's proved** that an undo commits at most one change, which is the reverse of the record that it read, and is approved and written as a commit is, apart from rule 2. Each parcel then has the text that the record says it had before. It only replaces versions that the recorded change made, and touches no other parcel. That the record's earlier texts agree with the history is **checked on every undo.**

**It's only tested** that it reads the right record, that an undo which breaks no rule goes through and survives faults, and that the history answers as it did. `verify`'s check of the earlier texts is only tested too. It passes two records that are damaged alike, though an undo doesn't.

### Snapshots and the rest

**It's proved** that making a snapshot only adds files, and that one is only cleared once its lock has been taken. A repair copies each file to set-aside/ before it replaces or removes it. No command writes files in any other way than those above, apart from making folders and lock files, the drill's scratch office and whatever a `run` program does. That the parcel files match the history's digest is **checked on every read.**

**It's only tested** that snapshots hold still, don't hold up commits and are cleared, and that a repair finds the right files and keeps each under its own name. The digest, the listings, areas, maps and exit codes are only tested too.
