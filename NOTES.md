# Notes

## Open questions
None.

## Rules that must always hold
1. Nobody reading through the engine sees half a change, even after a crash during a commit or during its recovery.
2. A commit reported as saved stays saved, through a kill or a power cut.
3. A change that rests on a stale copy is refused, and the parcels are named. Nobody's saved work is overwritten unseen.
4. A change that leaves neighbors disagreeing about a shared corner or line is refused, and the parcels are named. But an undo may leave a line with one side if it had only one just before the change.
5. No saved change makes two parcels claim the same ground, even when two surveyors commit at once. An old outline that crosses or touches itself claims none.
6. Any other well-formed change goes through, whatever others have committed meanwhile.
7. A snapshot holds still for as long as its reader runs, and doesn't hold up commits.
8. No command overwrites or removes a surveyor's uncommitted edits, or any other copy whose text the office never had, or says that the office has them. But a merge may replace a stale copy with one that has its edits.
9. A desk never makes an edit again unasked, once its own cut-off commit has taken effect, or a checkout or merge has found that the office has the edit. That doesn't cover running a cut-off undo again.
10. A merge loses neither side's edits, except values that `--prefer` drops, and every owner and position in a merged copy comes from one of the two sides. That holds even if it's cut off, and a commit that comes next saves all of the desk's edits or none.
11. Merging again finishes a merge that was cut off, and changes nothing straight after one that wasn't.
12. A merge commits nothing, and one with an unsettled clash changes no copy.
13. When an undo is reported as saved, every parcel in that change has exactly the text that it really had before the change, and no other parcel is touched.
14. Nothing is removed from the history, even by an undo: `show` and `report --at` give the same answers for every earlier change.
15. No waiting command is overtaken again and again.

## Other rules
- A line that two parcels share has to stay shared or go from both, so a bend in one side of it is refused. Only a change that does nothing but retire parcels may leave a hole, apart from an undo under rule 4. There the side that's left needn't be the parcel that had the line before.
- Two corners with different names can't be at the same position.
- A parcel's corners count as altered if the list differs in any name, position or order. So a parcel with an old fault can't have a corner renamed or moved until the fault is mended.
- One refusal has both the outlines that cross or touch themselves and the pairs that overlap. Such an outline, old or new, is in no pair. Every other refusal comes before this one, and a misspelled retirement's is the last of those.
- A name is ASCII letters, digits, `.`, `_` and `-`, and begins with a letter or a digit. Coordinates are within 100,000 km of the origin, and are refused rather than rounded.
- A change only rests on an unedited copy if an edited one shares a line with it, and the office no longer has that line. That's refused until the desk is checked out again.
- Parcels are compared by their text. So a later change of just comments makes a copy stale or stops an undo, and one that was taken back does neither. An edit that the office already has is left out, and not refused.
- A copy that starts from a text that the office has never had is refused whatever it holds now, and before any stale copy or clash. A deleted copy isn't.
- If a record can't be read, the next one's earlier text is enough to show that a copy came from this office. If no record that can be read has its starting text, the command exits with 3.
- A commit takes all of a desk's edits. It ignores hidden files, files that don't end in .parcel, and deleted copies.
- A checkout also updates the desk's unedited copies, restores deleted ones and removes those of retired parcels. If it's cut off, copies may be missing until the next one.
- A copy that's saved while a command runs is kept. If it takes a name that a checkout was about to write, it counts as an edit of the older version. That checkout, or a merge that the save leaves with a stale copy, exits with 3 and asks to be run again.
- Files on a desk whose names begin with `.held~` are the engine's. Each is a copy that it was about to remove when it was cut off, and the next command on that desk puts it back, unless its merged copy had taken its place.
- A desk's .commit.json is a commit that was cut off. If that took effect, the desk's next `commit`, `status`, `checkout` or `merge` first leaves the desk as the finished commit would have, so whatever was saved since counts as an edit of the committed version. A checkout or a merge names the `retired` markers that this takes away. A commit that an earlier release left cut off has no such file, and is only recognized by its text.
- A desk's .merge.json, and files that begin with `.merge~`, are a merge that was cut off. The desk's next command takes the copies that it had replaced as merged, and leaves the others stale. A second merge names only what's left for it to do, so it doesn't repeat the first one's `dropped` lines.
- A merge that clashes, or a checkout that names an unknown parcel, still takes the edits that the office has as done, but leaves their `retired` markers for the next checkout or merge, since it changes no copy. If such a parcel comes back first, its marker is stale, and has to be deleted by hand.
- In a merge, a `retired` marker for a parcel that the desk never checked out clashes with the office's parcel. A corner that both sides add at different positions is a clash that `--prefer` settles.
- In a merge, a retirement clashes with any edit, even one of just comments. Only a new position counts as moving a corner, so one that's listed in another stretch doesn't clash with the other side's dropping it.
- Starting an outline at another corner changes no stretch, but reversing it changes the order. Where the whole list of names is one part, it's compared as it's written.
- A merged copy follows the side that changed a line's spelling or ending, the first corner, or where the owner's line is. If both did, it follows the office.
- A comment's line is the next `owner` or `corner` line, or the end of the file. If that line goes, it's above the next that remains. Comments are compared without the space around them, and moving one past a line that stays counts as removing it and adding another.
- Where both sides add comments above one line, the desk's come after all of the office's. Blank lines are merged as comments are, but don't keep a result from getting the office's exact text.
- Apart from rule 4's exception, an undo is checked as a commit from a fresh checkout would be. So it can't bring back an outline that crosses itself or an overlap, even one that the office used to have. But it may bring a parcel back beside a neighbor that has since been bent away from it, which leaves a gap.
- An undo also exits with 3 if the office before its change doesn't have the previous record's digest. If an older record can't be read, it works that office out from the parcel files and the later records.
- `verify --repair` still exits with 3 if an earlier text disagrees with the history, after it has repaired the files. `log` and `show` print such a record as it stands.
- A checkout doesn't reserve anything. The first to commit wins.
- A waiting command loses its place while it's suspended for over a second or two, and gets it back when it resumes. One that can't write .queue.lock, an earlier release and a script's own `flock` still take turns, but in no order. Setting the clock back lets later commands go first for that long.
- An undo waits for the office twice, and so does a command that finds a cut-off commit on its desk.
- Output that can't be written exits with 3 even if the command was also refused, but a pipe whose reader has gone ends it quietly. The output of a `run` program is that program's own business.
- Commands wait for as long as it takes, and say so after 10 seconds. But a snapshot that's being read can't be any office's desk, or become an office: that exits with 2 at once. Copy the files out first.
- `run` starts its program in the user's own folder, with `$PARCELS_SNAPSHOT` and `$PARCELS_CHANGE` set. The snapshot stays while any process keeps descriptor 3 open. One that's left over is cleared by the next `report`, `plot` or `run`.
- If the snapshot's files were altered while the program ran, `run` says so and exits with 3.
- A snapshot has copies in place of links if it's of an earlier change, or where the system refuses a link. Readers need to be able to write in the office.
- On a map, a name is at the average of its parcel's corners if it has room there. Otherwise it shrinks, or moves to a broader part. A parcel that's thinner than about a million-millionth of the map's width may be named just outside itself.
- A missing parcels/ is made again too, and so is a missing history/ if there are no parcels. A folder with no office.lock is an office if it has the record of change 1, or an empty parcels/ and an empty history/.
- The files that a repair copies to set-aside/ are kept forever, each under its own name.
