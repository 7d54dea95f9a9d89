# Notes

## Open questions
- **Does a change rest on a copy that was checked out but not edited?** We say no, so that unrelated edits go through. Only edited and retired copies can be stale. The change is still checked against the neighbors as the office has them at that moment.
- **Is a bend added to one side of a shared line a disagreement?** The spec only names corners, but that's half a boundary move, so it's refused. Parcels that overlap without sharing a corner, and outlines that cross themselves, aren't looked for.

## Rules that must always hold
1. Nobody reading through the engine sees half a change, even after a crash during a commit or during its recovery.
2. A commit reported as saved stays saved, through a kill or a power cut.
3. A change that rests on a stale copy is refused, and the parcels are named. Nobody's saved work is overwritten unseen.
4. A change that leaves neighbors disagreeing about a shared corner or line is refused, and the parcels are named.
5. Any other well-formed change goes through, whatever others have committed meanwhile.
6. A snapshot holds still for as long as its reader runs, and doesn't hold up commits.
7. The engine never overwrites or removes a surveyor's uncommitted edits.
