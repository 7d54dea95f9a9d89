# parcels

Commits a survey office's edits to several parcel files as one change. A change survives crashes, and every reader gets boundaries that agree. It runs on Linux.

Build it with `stet build -o parcels`, and put that on your PATH.

## A boundary move

    parcels init
    mkdir ann
    printf 'owner Ada\ncorner a 0 0\ncorner b 40 0\ncorner c 0 30\n' > ann/west.parcel
    printf 'owner Bo\ncorner b 40 0\ncorner d 40 30\ncorner c 0 30\n' > ann/east.parcel
    parcels commit ann -m "First survey"

    parcels checkout bob --neighbors west
    sed -i 's/c 0 30/c 2.5 30/' bob/west.parcel
    parcels commit bob -m "Move the fence"    # refused: east and west disagree about c
    sed -i 's/c 0 30/c 2.5 30/' bob/east.parcel
    parcels status bob
    parcels commit bob -m "Move the fence"    # saved change 2

    parcels log west                          # the changes to one parcel, or with no name, to all
    parcels show 2
    parcels report --at 1                     # owners and areas, as they were after change 1
    parcels plot > map.svg
    parcels run sh -c 'grep "corner c" "$PARCELS_SNAPSHOT"/*.parcel'
    parcels verify
    parcels drill .

The office is the folder in `--office` or `$PARCELS_OFFICE`, or else ./office. To share one between users, make its folder setgid to their group, and have them use `umask 002`.

The exit code is 1 for a refused change, 2 for a wrong command line and 3 for any other trouble. `run` passes on its program's. If a commit is cut off, run it again, which won't make the change twice.

## Parcels and desks

NAME.parcel has one `owner NAME` line, and three or more `corner NAME EAST NORTH` lines in order around the outline. Coordinates are in meters, with up to three decimal places. Lines that begin with `#` are comments. Parcels that use the same corner name share that corner.

A *desk*, such as bob above, is any folder of copies outside the office. To add a parcel, put a new file there. To retire one, replace its copy's text with the word `retired`. To start over from the office's version, move your copy aside and check out again.

## How it works

A commit holds an flock on office.lock, and checks the change against the office. Then it:

1. writes the new versions and an intent record in staging/, and flushes them
2. renames the record to history/N.intent and flushes that folder, **which commits the change**
3. renames the new versions into parcels/, and flushes that folder
4. renames the record to history/N.json, and flushes its folder again

Every command that opens the office first finishes any change that has an intent, and clears staging/. `report`, `plot` and `run` hold the lock only while they hard-link a snapshot, which is cleared when its last reader is gone. Each record has a digest of the whole office, so files that were altered by hand are refused and not shown. `verify --repair` puts them right.

`drill` starts real commits in a scratch office, and sends SIGKILL at each step. For each of those, it kills the recovery at each of its steps too. It doesn't cut the power.

Each commit reads the whole office. With 100,000 parcels that took 0.7 s, and a report took 2.5 s.

## What's proved, and what's tested

**Proved:**
- An approved change only replaces versions that its surveyor started from. It makes every edit, and leaves other parcels alone. A refusal for stale copies names exactly those.
- After an approved change, no corner has two positions and no position has two names. The search for such corners finds some only if there are some.
- A commit begins step 3 only after its intent record has been flushed and named, and that name has been flushed. It marks the record finished, and succeeds, only after parcels/ has been flushed. Recovery, too, flushes the intent's name before step 3 and does step 4 last, and it starts only once the lock has been taken.
- A checkout classes a copy as replaceable only if it's missing or unedited.

**Only tested:**
- That those steps write the right files, and that their order survives crashes, so that readers see all of a change or none and a saved one stays saved. A simulated disk tries kills, power cuts and errors at each file operation, during recovery too, and with several commands at once. The drill and the scripts in test/ use real processes.
- The rule about shared lines, which parcels a disagreement names, and that other changes go through.
- That snapshots hold still and are cleared, and that a checkout keeps your edits.
- Reading parcel files and desks, the history, repairs, areas and maps.

**Checked on every read:** the parcel files match the digest of the change that they're said to show.

Sharing an office between Unix users, or over a network disk, hasn't been tried.
