# Notes

## Open questions
None.

## Rules that must always hold
1. Nobody reading through the engine sees half a change, even after a crash during a commit or during its recovery.
2. A commit reported as saved stays saved, through a kill or a power cut.
3. A change that rests on a stale copy is refused, and the parcels are named. Nobody's saved work is overwritten unseen.
4. A change that leaves neighbors disagreeing about a shared corner or line is refused, and the parcels are named. But an undo may leave a line with one side if it had only one just before the change.
5. No saved change makes two parcels claim the same ground, even when two surveyors commit at once. An old outline that crosses or touches itself claims none.
6. Any other well-formed change goes through, whatever others have committed meanwhile.
7. A snapshot holds still for as long as its reader runs, and doesn't hold up commits.
8. No command overwrites or removes a surveyor's uncommitted edits, or any other copy whose text the office never had, or says that the office has them. But a merge may replace a stale copy with one that has its edits.
9. A desk never makes an edit again unasked, once its own cut-off commit has taken effect, or a checkout or merge has found that the office has the edit. That doesn't cover running a cut-off undo again.
10. A merge loses neither side's edits, except values that `--prefer` drops, and every owner and position in a merged copy comes from one of the two sides. That holds even if it's cut off, and a commit that comes next saves all of the desk's edits or none.
11. Merging again finishes a merge that was cut off, and changes nothing straight after one that wasn't.
12. A merge commits nothing, and one with an unsettled clash changes no copy.
13. When an undo is reported as saved, every parcel in that change has exactly the text that it really had before the change, and no other parcel is touched.
14. Nothing is removed from the history, even by an undo: `show` and `report --at` give the same answers for every earlier change.
15. No waiting command is overtaken again and again.

## Other rules

### Parcels and commits
- A name is ASCII letters, digits, `.`, `_` and `-`, and begins with a letter or a digit. Coordinates are within 100,000 km of the origin, and are refused rather than rounded.
- Two corners with different names can't be at the same position.
- A line that two parcels share has to stay shared or go from both, so a bend in one side of it is refused. Only a change that does nothing but retire parcels may leave a hole, apart from an undo under rule 4. There the side that's left needn't be the parcel that had the line before.
- An outline that doubles back counts as touching itself. Parcels may touch along a side or at a point, and a corner may be in the middle of a straight side. The check is exact. Faults that an office already has don't stop a sale, a retirement or work elsewhere.
- A parcel's corners count as altered if the list differs in any name, position or order. So a parcel with an old fault can't have a corner renamed or moved until the fault is mended.
- One refusal has both the outlines that cross or touch themselves and the pairs that overlap. Such an outline, old or new, is in no pair. Every other refusal comes before this one, and a misspelled retirement's is the last of those.
- A change only rests on an unedited copy if an edited one shares a line with it, and the office no longer has that line. That's refused until the desk is checked out again.
- Parcels are compared by their text. So a later change of just comments makes a copy stale or stops an undo, and one that was taken back does neither. An edit that the office already has is left out, and not refused.
- A commit takes all of a desk's edits. It ignores hidden files, files that don't end in .parcel, and deleted copies.
- Retiring a name that the office has never had is refused. Retiring a parcel that's already retired is taken as done.
- Running a cut-off commit again says "nothing to commit" and exits with 0 if it had taken effect, whatever colleagues have done since.
- A desk's .commit.json is a commit that was cut off. If that took effect, the desk's next `commit`, `status`, `checkout` or `merge` first leaves the desk as the finished commit would have, so whatever was saved since counts as an edit of the committed version. A checkout or a merge names the `retired` markers that this takes away. A commit that an earlier release left cut off has no such file, and is only recognized by its text.

### Desks and checkouts
- A checkout doesn't reserve anything. The first to commit wins.
- A checkout restores deleted copies, so moving one aside starts it over, and removes the unedited copies of retired parcels. If it's cut off, copies may be missing until the next one.
- A checkout or merge takes an edit that the office already has as done, whichever parcels were asked for. Its copy then counts as unedited, and a `retired` marker is removed, unless the office has never had that name.
- A merge that clashes, or a checkout that names an unknown parcel, still takes the edits that the office has as done, but leaves their `retired` markers for the next checkout or merge, since it changes no copy. If such a parcel comes back first, its marker is stale, and has to be deleted by hand.
- If a copy starts from a text that the office has never had for that parcel, `commit`, `status`, `checkout` and `merge` exit with 1, name those parcels and change no copy. That holds whatever the copy has now, unless it's deleted, and comes before any stale copy or clash. Copies that are moved aside for a checkout and then put back count as edits of the office's versions, and may undo somebody's work.
- If a record can't be read, the next one's earlier text is enough to show that a copy came from this office. If no record that can be read has its starting text, the command exits with 3.
- A copy that's saved while a command runs is kept. If it takes a name that a checkout was about to write, it counts as an edit of the older version. That checkout, or a merge that the save leaves with a stale copy, exits with 3 and asks to be run again.
- Files on a desk whose names begin with `.held~` are the engine's. Each is a copy that it was about to remove when it was cut off, and the next command on that desk puts it back, unless its merged copy had taken its place.

### Merges
- Both sides are compared with the version that the copy started from, part by part. The parts are the owner, each corner's position, and each *stretch*: the names between two consecutive corners that all three versions have. If fewer than three corners are common, or their order differs, the whole list of names is one part. A part takes the change that one side made, or that both made alike.
- Starting an outline at another corner changes no stretch, but reversing it changes the order. Where the whole list of names is one part, it's compared as it's written.
- It's a clash if the sides change a part differently, one drops a corner that the other moved, one retires a parcel that the other edited, both add a parcel with different text, or the result would repeat a name or a position or have fewer than three corners. Each is listed with what the sides have. Overlaps, crossed outlines and disagreeing neighbors are left for `status` and `commit` to refuse.
- A `retired` marker for a parcel that the desk never checked out clashes with the office's parcel. A corner that both sides add at different positions is a clash that `--prefer` settles.
- A retirement clashes with any edit, even one of just comments. Only a new position counts as moving a corner, so one that's listed in another stretch doesn't clash with the other side's dropping it.
- A merged copy follows the side that changed a line's spelling or ending, the first corner, or where the owner's line is. If both did, it follows the office.
- Comments that either side added stay, and those that either removed go. A comment's line is the next `owner` or `corner` line, or the end of the file. If that line goes, it's above the next that remains. Comments are compared without the space around them, and moving one past a line that stays counts as removing it and adding another.
- Where both sides add comments above one line, the desk's come after all of the office's. Blank lines are merged as comments are, but don't keep a result from getting the office's exact text.
- A desk's .merge.json, and files that begin with `.merge~`, are a merge that was cut off. The desk's next command takes the copies that it had replaced as merged, and leaves the others stale. A second merge names only what's left for it to do, so it doesn't repeat the first one's `dropped` lines.

### Undos
- An undo needs no desk, and takes `--author` as `commit` does. It retires a parcel that its change added, and brings back one that it retired. That change needn't be the latest, and may itself be an undo. A parcel that's already as it was is left out, and if they all are, it prints `nothing to undo` and exits with 0.
- An undo is refused whole, with the parcels named, if a later change has altered one of them. Undoing the later changes first, newest first, lets it through. One that's refused for retiring a parcel along a shared line goes through once that parcel has been retired in a commit of its own.
- Apart from rule 4's exception, an undo is checked as a commit from a fresh checkout would be. So it can't bring back an outline that crosses itself or an overlap, even one that the office used to have. But it may bring a parcel back beside a neighbor that has since been bent away from it, which leaves a gap.
- An undo exits with 3, names the change and saves nothing if an earlier text in its record disagrees with the history before it, or the office before it doesn't have the previous record's digest. If an older record can't be read, it works that office out from the parcel files and the later records.

### Readers
- `run` starts its program in the user's own folder, with `$PARCELS_SNAPSHOT` and `$PARCELS_CHANGE` set, and passes on its exit code. The snapshot stays while any process keeps descriptor 3 open. One that's left over is cleared by the next `report`, `plot` or `run`.
- If the snapshot's files were altered while the program ran, `run` says so and exits with 3.
- A snapshot has copies in place of links if it's of an earlier change, or where the system refuses a link. Readers need to be able to write in the office.
- On a map, a name is at the average of its parcel's corners if it has room there. Otherwise it shrinks, or moves to a broader part. A parcel that's thinner than about a million-millionth of the map's width may be named just outside itself.

### The office
- Parcel files that were altered by hand are refused, and not shown, until they're repaired.
- `verify` exits with 3 and names the change if an earlier text disagrees with the history, and `--repair` does so after it has repaired the files. `log` and `show` print such a record as it stands, and other work goes on.
- The files that a repair copies to set-aside/ are kept forever, each under its own name.
- Opening an office clears staging/. A missing staging/, snapshots/, parcels/ or office.lock is made again, and so is a missing history/ if there are no parcels. A folder with no office.lock is an office if it has the record of change 1, or an empty parcels/ and an empty history/.
- Commands get the office, or a desk, in the order that they came, by way of an empty .queue.lock that's made there the first time that one has to wait. One that's killed or suspended while it waits doesn't hold up the rest.
- A waiting command loses its place while it's suspended for over a second or two, and gets it back when it resumes. One that can't write .queue.lock, an earlier release and a script's own `flock` still take turns, but in no order. Setting the clock back lets later commands go first for that long.
- An undo waits for the office twice, and so does a command that finds a cut-off commit on its desk.
- Commands wait for as long as it takes, and say so after 10 seconds. But a snapshot that's being read can't be any office's desk, or become an office: that exits with 2 at once. Copy the files out first.
- Output that can't be written exits with 3 even if the command was also refused, and standard error then gives the number of any change that was saved. But a pipe whose reader has gone ends it quietly. The output of a `run` program is that program's own business.
