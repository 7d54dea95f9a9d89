# parcels

Commits a survey office's edits to several parcel files as one change. A change survives crashes, and every reader gets boundaries that agree. It runs on Linux.

Build it with `stet build -o parcels`, and put that on your PATH.

## A boundary move

    parcels init
    mkdir ann
    printf 'owner Ada\ncorner a 0 0\ncorner b 40 0\ncorner c 0 30\n' > ann/west.parcel
    printf 'owner Bo\ncorner b 40 0\ncorner d 40 30\ncorner c 0 30\n' > ann/east.parcel
    parcels commit ann -m "First survey"

    parcels checkout bob --neighbors west
    sed -i 's/c 0 30/c 2.5 30/' bob/west.parcel
    parcels commit bob -m "Move the fence"    # refused: east and west disagree about c
    sed -i 's/c 0 30/c 2.5 30/' bob/east.parcel
    parcels status bob
    parcels commit bob -m "Move the fence"    # saved change 2

    parcels log west                          # the changes to one parcel, or with no name, to all
    parcels show 2
    parcels report --at 1                     # owners and areas, as they were after change 1
    parcels plot > map.svg
    parcels run sh -c 'grep "corner c" "$PARCELS_SNAPSHOT"/*.parcel'
    parcels undo 2 -m "Wrong field book"      # saved change 3
    parcels verify
    parcels drill .

The office is the folder in `--office` or `$PARCELS_OFFICE`, or else ./office. To share one between users, make its folder setgid to their group, and have them use `umask 002`.

The exit code is 1 for a refused change or merge, 2 for a wrong command line and 3 for any other trouble. That includes output that meets a full disk, and then standard error gives the number of any change that was saved. `run` passes on its program's code. If a commit is cut off, run it again before you edit more. That never makes the change twice. If it had taken effect, the second run says "nothing to commit" and exits with 0, whatever colleagues have done since.

## Parcels and desks

NAME.parcel has one `owner NAME` line, and three or more `corner NAME EAST NORTH` lines in order around the outline. Coordinates are in meters, with up to three decimal places. Lines that begin with `#` are comments. Parcels that use the same corner name share that corner.

A parcel that's added, or whose corners are altered, is refused if its outline crosses or touches itself or doubles back, or if it would share any area with another parcel in the office. Parcels may touch along a side or at a point, and a corner may be in the middle of a straight side. The check is exact. Faults that an office already has don't stop a sale, a retirement or work elsewhere.

A *desk*, such as bob above, is any folder of copies outside the office. To add a parcel, put a new file there. To retire one, replace its copy's text with the word `retired`. That's refused if the office has never had the name, and taken as done if the parcel is already retired. To start over from the office's version, move your copy aside and check out again.

A checkout also brings the desk's unedited copies up to date. It prints `replaced NAME` for each copy whose text it changed, and `removed NAME` for each that it took away. An edit that the office already has is taken as done, whichever parcels you asked for. Its copy then counts as unedited, and a `retired` marker is removed, unless the office has never had that name.

If a copy starts from a text that this office has never had for that parcel, `commit`, `status`, `checkout` and `merge` exit with 1, name those parcels, and change no copy. That happens once a desk has committed to another office, such as a practice copy, or the office is restored from a backup. Move those copies aside, check out again, and put them back. They then count as edits of the office's versions, so see by `status` that they undo nobody's work.

**That check can't notice** a retirement that went to the other office, since it leaves no copy. Nor can it notice an edit that went there if this office once had that very text, as with a sale back to an earlier owner. That copy passes for an old one, and the next checkout replaces it. Make such edits again.

**The engine can't see an editor.** If yours saves its old text over a copy that a checkout or a merge has replaced, that counts as an edit of the new version, and committing it undoes your colleague's work. What it writes through a descriptor to a copy that has been removed or replaced is lost. So save your copies before a checkout or a merge, and afterward reload those that it names. One that fails or is cut off may name none, so then reload them all.

## Merging

A copy is *stale* if you've edited it and a colleague has since committed another version. `parcels merge DESK` updates the desk as a checkout does, and combines each stale copy with the office's version. The result is an edit of that version, for you to look over and commit.

    $ parcels merge ann --prefer office
    merged east
    replaced far
    merged west
      dropped owner Di
    up to date at change 2

Both sides are compared with the version that the copy started from, part by part. The parts are the owner, each corner's position, and each *stretch*: the names between two consecutive corners that all three versions have. If fewer than three corners are common, or their order differs, the whole list of names is one part. A part takes the change that one side made, or that both made alike. Comments that either side added stay, and those that either removed go.

It's a *clash* if the sides change a part differently, one drops a corner that the other moved, one retires a parcel that the other edited, both add a parcel with different text, or the result would repeat a name or a position or have fewer than three corners. The merge then changes no copy, and lists every clash with what each side has. `--prefer desk` or `--prefer office` settles those between two owners or two positions. For the others, edit your copy and merge again. Overlaps, crossed outlines and disagreeing neighbors are left for `status` and `commit` to refuse.

If a merge is cut off, run it again. Until then a copy may be under a hidden name, and the desk's next command puts it back.

## Undoing a change

`parcels undo CHANGE -m MESSAGE` saves one new change, which gives each parcel in CHANGE the exact text that it had just before. One that CHANGE added is retired, and one that it retired comes back. It needs no desk, takes `--author` as `commit` does, and removes nothing from the history. CHANGE needn't be the latest, and may itself be an undo. A parcel that's already as it was is left out, and if they all are, it prints `nothing to undo` and exits with 0.

An undo is refused whole, with exit code 1 and the parcels named:
- if a later change has altered one of its parcels, since that work would be lost. `log PARCEL` lists those changes. Undo them first, newest first, or make the edit on a desk.
- if a commit of the same edits would be, because neighbors would disagree or the ground would be miscounted. But unlike a commit, an undo may leave a line with one side if it had only one just before CHANGE. If it's refused for retiring a parcel along some other line, retire that one in a commit of its own, and then undo the rest.

If an earlier text in CHANGE's record disagrees with the history before it, the undo exits with 3, names the change and saves nothing. `verify` reports that too. That record or an older one is damaged, so restore it from a backup. Other work goes on meanwhile, including repairs.

If an undo is cut off, look at `log` before you run it again. A second run finds nothing to undo if the first took effect, but if a colleague has since made the change again, it undoes that too.

## Limits

- A checkout or merge that names thousands of copies hangs if the reader of its output uses the same desk.
- A report deletes any folder of your own that you put in the office's snapshots/.
- Checked-out copies have mode 0600, whatever your umask is.
- A folder with files in the office's staging/, or a parcel file that's a symbolic link, stops reports and repairs until you remove it.
- A checkout or merge can bend a neighbor away from a parcel that your desk adds, and the commit then leaves a gap.
- `log` prints nothing for a misspelled name, and a message there can look like an edit.

## How it works

A commit holds an flock on the office's folder and on office.lock, and checks the change against the office. It notes on the desk which change it's about to make, so that the desk's next command can look that up in the history if this one is cut off. Then it:

1. writes the new versions and an intent record in staging/, and flushes them
2. renames the record to history/N.intent and flushes that folder, **which commits the change**
3. renames the new versions into parcels/, and flushes that folder
4. renames the record to history/N.json, and flushes its folder again

Every command that opens the office first makes staging/, snapshots/ and office.lock again if they're missing. Then it finishes any change that has an intent, and clears staging/. `report`, `plot` and `run` hold the lock only while they hard-link a snapshot, which is cleared when its last reader is gone. Each record has a digest of the whole office, so files that were altered by hand are refused and not shown. `verify --repair` puts them right.

**`verify` can't tell altered files from a missing latest record,** as an incomplete backup may leave. A repair then takes that saved change back, and keeps its files only in set-aside/. So `verify` gives the number of the last recorded change. If there was a later one, restore its record to history/ before you repair. If its parcel files were lost with it, nothing shows that it was ever made.

Commands get the office, or a desk, in the order that they came. They queue by locking bytes of an empty file there, .queue.lock, which is made the first time that one has to wait. One that's killed or suspended while it waits doesn't hold up the rest.

A merge writes each merged text to a hidden draft on the desk, flushes them, and notes them in .merge.json. Then it renames each draft into its copy's place, and records the version that the copy now starts from. If it's cut off, the desk's next command knows the merged copies by their drafts being gone, and records those. The rest are still stale, so a commit is refused whole.

`drill` starts real commits in a scratch office, and sends SIGKILL at each step. For each of those, it kills the recovery at each of its steps too. It doesn't cut the power.

Each commit reads the whole office. With 100,000 parcels that took 0.7 s, and a report took 2.5 s. Importing them all took 6 to 9 s. Checking the ground added at most 1.5 s, in trials with that many thin or nested parcels, and with two outlines of 20,000 corners. Merging 10,000 stale copies on a desk that had all 100,000 took 9 s, and merging an outline of 20,000 corners took 0.4 s. An undo reads the history before its change too. Undoing a fence move took 1 to 1.5 s, and undoing the whole import took 8 s. With three loops of `report` running, two reports finished ahead of each commit.

## What's proved, and what's tested

### Which changes go through

**Proved,** for every office and every set of edits:
- A change is approved just when it keeps these rules:
  1. No edited copy is stale.
  2. No edited copy shares a line with an unedited one, if the office no longer has that line.
  3. No corner is left with two positions, and no position with two names.
  4. No shared line is left with one side, unless the change only retires parcels or the line is excused. A commit from a desk has no excused lines.
  5. The search of the history finds no retirement of a name that the office has never had.
  6. The check of the ground finds no fault. It's given the whole office as the change would leave it, and just the parcels that are added or whose corners are altered.
- So a change of owner from a current copy is always approved, in an office whose corners agree. Rule 6 never stops a change that only sells or retires.
- An approved change only replaces versions that its surveyor started from. It makes every edit, and leaves other parcels alone.
- A refusal is for one of those rules. For the first four, it names exactly the copies, or the corners or lines and their parcels, that break it. For the last two, it names just what the search or the check found.
- The check of the ground never overflows, for any allowed coordinates.

**It's only tested** that this check finds exactly the outlines that cross or touch themselves, and the pairs that overlap. It's compared with slow, plain geometry on every small outline and on random offices, at scales from a millimeter to the whole map. The search of the history is only tested too.

The proofs start from parcels that have been read, and end at the verdict. Reading the corners from a file's text, and wording the refusal, are only tested. Nor is it proved that the whole approval ends without a panic.

### Commits and recovery

**Proved:**
- The edits that are found on the desk are the ones that are checked. The approved edits are the ones that are put in the record, staged and installed. A refused change isn't written, and `saved` is only reported once the commit has succeeded.
- Each new version is written under its own name in staging/ and flushed before the intent is named. The intent is flushed, named, and that name flushed, before any parcel is touched.
- Installing a change renames each staged file over its own parcel and removes each retired parcel. It leaves out none, touches no other, and then flushes parcels/. Only then is the record marked finished.
- Recovery starts only once the exclusive lock has been taken. It redoes every intent that it finds, in the same order of steps. It installs only that record's edits, and all of them except those that it finds in place.

These proofs are about which file operations are asked for, and in what order. **It's only tested** that this order survives crashes, so that readers see all of a change or none and a saved one stays saved. A simulated disk tries kills, power cuts and errors at each file operation, during recovery too, and with several commands at once. The drill and the scripts in test/ use real processes. It's also only tested that the lock keeps others out, that intents are found, and that a record reads back as it was written.

### Desks

**Proved:**
- Each edit has the text that was read from its copy, and the desk's record of the version that it started from. No copy that differs from that version is left out.
- A checkout only discards a copy that's just as it was checked out, and the only other file that's discarded is the `retired` marker of a retirement that was committed or found done. (Merges are below.) The file is moved to a hidden name and compared there before it's removed. One that differs is only removed if the surveyor has saved over its name since.
- A checkout writes a copy only if its name is free. It only gives a copy a newer starting version if the copy was missing, already had that text, or was discarded. (Finishing a cut-off commit or merge can give it one too, and so can taking an edit as done.)
- An edit is only found done if its copy has the office's text, or is a `retired` marker for a parcel that the office doesn't have. A checkout that succeeds, and a merge that gets as far as its plan, have given the copies that they found done the office's versions to start from.
- A commit gets no verdict, and a checkout or merge discards no old copy, unless the copy starts from the office's version or from one that the search of the history accepted.
- A copy is flushed before the desk records that it starts from another version, or that it's being committed.
- A commit first looks up any cut-off commit that the desk has noted. Those edits count as committed if that one is found to have taken effect, and otherwise they don't.

**Only tested:** that this search accepts just the texts that the office has had, that every done edit is found, and so that an undone one isn't made again. Also which files count as copies, that a checkout writes the right copies and names those that it changed, that the desk's record reads back, that a hidden copy is put back, that one that's saved during a checkout is still found to be stale, and that a power cut doesn't turn a copy into a false edit. The tests save a copy before each file operation, and compare two surveyors' work with a plain model.

**It's also only tested** that a commit is noted before it's made and recognized afterward, so that it's never made twice. A simulation cuts one off at each file operation, and has a colleague undo it before it's run again.

### Merges

**Proved:**
- A merge plans a new text for every stale copy and no other. Its owner and every corner's position come from that copy or from the office's version.
- The rules that choose an owner and a position keep either side's new value, unless the other side is preferred and the value is noted as dropped. A position only clashes if the sides changed it differently.
- Apart from finishing cut-off commands, a merge commits nothing, and changes no copy unless it has a plan for all the stale ones.
- Every draft is written and flushed, and the merge noted, before a stale copy is touched. A draft only takes the place of a copy that was moved to a hidden name and found there to be the text that was merged, and only if its name is still free.
- Putting the drafts in place only changes the starting versions of the copies that they replace, each to the version that it was merged with.

**Checked on every merge:** the merged text reads back as the combined owner and corners.

**It's only tested** that a merge loses no edit, even a sale. The proofs don't show that those rules are given the right versions, that the right corners stay in the right order with their chosen positions, or that exactly the right clashes are found. The combining is compared with a slow model on random edits. Comments, spelling, the output, and that a second merge changes nothing are only tested too. So is recovery: simulations cut a merge off at each file operation, cut off its recovery too, follow it with a commit or a checkout, and save a copy while it runs.

### Undos

**Proved:**
- An undo commits at most one change, which is the reverse of the record that it read from the history. It reports that commit's result, and writes nothing else, apart from opening the office.
- That change is approved and written as any other is, except that rule 2 doesn't apply, since there's no desk. A line is only excused from rule 4 if it had just one side in the office that was rebuilt for the time before the change.
- If it's approved, each parcel in that record has the version that the record says it had before, and every other parcel is left alone.
- It only replaces versions that the recorded change made, and doesn't write a parcel that's already as it was.

**Checked on every undo:** the record's earlier texts belong to an office that has the digest of the change before.

**Only tested:** that the record is CHANGE's and reads back with its exact text, that an undo which breaks no rule goes through, that `show` and `report --at` answer as they did, the output, and that an undo survives faults and other commands at once. Random commits and undos are compared with a plain model. `verify`'s check of the earlier texts is only tested too, by damaging them at random. It passes two records that are damaged alike, since it only checks the latest digest. An undo doesn't.

### Snapshots and the rest

**Proved:**
- Making a snapshot only adds files. It's pinned, and any links are made, before the office is released. One is only cleared after its lock has been taken.
- A repair copies each file that it will replace or remove to set-aside/ first. It isn't proved that one of those copies can't overwrite another.
- No command writes files except by way of the code above, apart from making an office or its missing parts, a desk's folder, the empty .queue.lock and the drill's scratch office, and whatever a `run` program does.

**Only tested:** that snapshots hold still, don't hold up commits, are cleared and are turned down as desks. Also the order in which waiting commands go, which parts of an office are made again, the history, what a repair finds, the digest, areas, maps and the exit code for lost output.

**Checked on every read:** the parcel files match the digest of the change that they're said to show.

Sharing an office between Unix users, or over a network disk, hasn't been tried.
