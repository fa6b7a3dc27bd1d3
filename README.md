# gridstore

Keeps weather forecast runs in files, cut into chunks. An operator ingests a run and publishes it,
and forecasters ask for slices of it, which may cross the date line.

    stet build -o tmp/gridstore && cd tmp
    python3 ../examples/sample_run.py > demo.grid

    ./gridstore store ingest demo.grid          # if it's killed, run it again
    ./gridstore store publish demo-2027010600
    ./gridstore store list
    ./gridstore store slice --hours 6 --levels 850 --lat 50 --lon 175:-175

The last command prints:

    run,variable,hour,level,latitude,longitude,value
    demo-2027010600,temperature,6,850,50,175,269.21
    demo-2027010600,temperature,6,850,50,177.5,269.07
    demo-2027010600,temperature,6,850,50,-180,268.93
    demo-2027010600,temperature,6,850,50,-177.5,268.79
    demo-2027010600,temperature,6,850,50,-175,268.65

It exits with 2 for a wrong command line, and with 1 for any other failure.

## Slices

| Option | It selects |
|-|-|
| `--run NAME` | that run, in place of the published one that was issued last |
| `--variable NAME` | that variable, and can be repeated |
| `--hours FROM:TO`, `--levels FROM:TO`, `--lat SOUTH:NORTH` | all that's between the two, in either order |
| `--lon WEST:EAST` | all that's passed going east from WEST to EAST. `170:-170` and `170:190` are the same box, and `-180:180` is the whole globe |
| `--margin DEG` | a box that's wider by DEG degrees on each side. DEG is from 0 to 180, with at most six decimal places |
| `--format grid` | a run file in place of CSV |

A range includes its ends, and one number stands for both. An axis with no option is taken whole.
Only `--variable` can be repeated.

A margin moves the edges of `--lat` and `--lon`, and of no other option. On a quarter-degree run,
`--lat 51.47 --lon -0.45 --margin 0.25` gives the four points around that place. A northern or southern
edge stops at the pole. WEST and EAST move by degrees of longitude, the same at every latitude.

## Removing runs

    ./gridstore store list --all                # adds "RUN unpublished" for each other run with files
    ./gridstore store prune --keep 8 --dry-run  # prints "would remove RUN", and changes nothing
    ./gridstore store prune --keep 8            # removes all but the last 8 runs that list shows
    ./gridstore store remove demo-2027010600    # removes one run, in whatever state it's in

Both print `removed RUN` once the run's files are gone for good. A prune leaves unpublished runs
alone. Of a link, only the link goes. If either command is killed, run it again.

A prune takes runs off the list only if one that it keeps is whole, with its manifest and every chunk
as published. It reads that run to find out. If none is whole, it changes nothing and fails, naming the
latest run for you to ingest again or remove. A dry run answers likewise. `remove` makes no such check.

A run leaves the list first, and its files go when the slices that were reading it are over. So a
slice whose output nobody reads keeps the removal waiting. Runs that aren't being removed can be
ingested, published and sliced meanwhile.

A name that was ever published goes on refusing other input. To bring its run back, ingest its own
input with the same `--tile`, and publish it. Any other name is free once its run is removed.

Where there's neither a catalog nor a ledger, a folder in runs/ counts as a run only if it directly holds
`manifest` or `chunks`. `list --all` leaves out any other, and `remove` refuses it. **The limit: that goes
by names alone.** A folder of your own that has either name in it is removed with all that it holds, and
an ingest puts those names there. Once a `catalog` or a `ledger` is beside runs/, every folder counts.

- **On a completely full disk,** remove a run that was never published first, such as the one whose
  ingest failed. Removing any other needs room for a new catalog and ledger.
- **Upgrade every copy of the program before the first removal.** Earlier versions' slices aren't
  waited for, and those versions refuse a store from which a published run has been removed.

## Runs that were moved and linked

If a published run's folder in runs/ is a link that reaches a folder in or through another name, then
`ingest`, `remove` and `prune` refuse that name and say which run needs it, even if that run is damaged.
A link that leads nowhere blocks nothing, and removing the linked run deletes just its link.

**The limit: no command looks outside the store.** A link that ends out there counts as leading nowhere.
So does one that comes back through an outside link to a folder below runs/. No slice can follow
either. These refusals begin when the run is published, so don't publish it while a name that it needs
is being ingested or removed.

## Run files

A run file is one line of JSON, and then a little-endian 32-bit float for every point. They're
ordered by variable, hour, level, latitude and longitude, and the last changes fastest.
[examples/sample_run.py](examples/sample_run.py) writes one.

| In the JSON | It is |
|-|-|
| `run` | a name: a lower-case letter or a digit, and then any of those or `.`, `_` and `-` |
| `issued` | an RFC 3339 time, which the hours count from |
| `variables` | a list of different names, which may have capitals |
| `hours`, `levels`, `latitudes` | lists of numbers that only rise or only fall |
| `longitudes` | a list of numbers from -360 to 360 that run east, and stop before they reach the first again |

Coordinates have at most six decimal places, and needn't be evenly spaced or cover the globe.

## The store

    catalog              the published runs and the removed ones, each with its manifest's checksum
    ledger               the same list again, for when the catalog is lost
    runs/NAME/manifest   the run's axes, and the checksum of each chunk
    runs/NAME/chunks/N   256 by 256 points of one variable, hour and level (ingest --tile sets the size)
    runs/NAME/.new       an empty file, while an ingest fills a new folder that a link leads to
    removing/NAME        an empty file, while a removal has yet to delete the run's files

Every file is written whole, synced and then renamed. An ingest works out each chunk's checksum from
its input, clears whatever is in the way, writes the chunks that don't match, and saves the manifest
last. Of a link, only the link goes. A publish checks every chunk, syncs the run's files in case they
were copied in by hand, and then replaces the ledger and the catalog, in that order. A removal
replaces them in the same way before it deletes anything. A slice takes a shared lock on its run's
chunks/, which needs no write access and holds up only a removal.
Readers follow the checksums down from the catalog. Those are 64-bit xxHash, which finds accidents
but not tampering.

On a four-core machine, a 5 GB run (1,200 quarter-degree global fields) took 10 s and 41 MB of
memory to ingest, and 1 s to publish. With the files cached, one point at every hour and level took
0.13 s, and a prune took 1.3 s to check the run. Removing a 2.8 GB run took 3 s.

## If the catalog is lost

While the catalog is damaged, or is missing from a store that has a ledger, every other command
fails and tells you to run this:

    ./gridstore store recover                   # prints "recovered 1 published runs"

It lists exactly the runs that were published and not removed, in their order, whatever is in `runs/`.
Run it too after putting back an older catalog. That hides newer runs, and may list removed ones
whose slices fail, but it opens no name to other input.
It mends a lost ledger from the catalog in the same way. It's safe on a healthy store, beside other
commands, and after a kill.

**The limit: only the catalog and the ledger say what was published or removed.**
A store gets its ledger when a run is first published. One that an earlier version wrote gets it at
the first `publish`, `recover` or removal of a published run that finds its catalog intact, so run
`recover` once after upgrading.

| If | Then |
|-|-|
| both are missing | Nothing counts as published, and any name takes other input, even a removed run's. That's also how a store looks whose runs were only ingested. |
| one is damaged, and the other is damaged or missing | `recover` refuses. Restore either from a backup and run it again. Or remove both, and publish the runs again in their first order. |
| the only intact one is an older copy | Whatever was published or removed since is forgotten: newer names take other input, and removed runs are listed without their files. Publish and remove those again, in their order. If both files are older copies, the newer one counts. |
| they disagree, as when one is another store's | `ingest`, `publish`, `remove`, `prune` and `recover` refuse. Remove the wrong one, and run `recover`. |

## What's proved, and what's tested

The proofs are about one command at a time. They say what it does with what it has read, and not
that it succeeds or never panics. They know a run's files only by their paths, so protecting a run that
was moved or linked into another's folder is only tested. [src/layouts.stet](src/layouts.stet) defines
where a point belongs.

**Proved of a slice:**
- It reads one run in the catalog: the one that's named, or else one with the latest issue time. That
  run's manifest has the checksum that the catalog records.
- It has exactly the run's variables, hours, levels and latitudes that were asked for, in the run's
  order. Its longitudes are exactly those inside the box, each once, from west to east. No run can
  have a meridian twice.
- Each of its rows is handed over for printing once, in order, with its own variable, hour, level
  and latitude. Each value in a row is the one that the input behind the manifest had for that
  point, unless a damaged chunk has the right checksum by chance. The proof stops there, so printing
  is only tested.

**Proved of a margin:**
- Any box can be widened by any margin. It keeps its own latitudes and longitudes, and gains exactly
  those within the margin of an edge. Its longitudes start at the moved WEST.
- A larger margin never loses a point. A margin of 0 selects the same points, in the same order.
- The proofs of a slice start from the widened box. Passing that box to the slice is only tested.

**Proved of an ingest:**
- Its manifest lists the checksum of every chunk of the input's grid, provided that the input doesn't
  change meanwhile. Each point's value is in its chunk, and no two chunks have the same number.
- It writes a chunk from its input only if it found that chunk's file missing or with the wrong
  checksum. When it clears strays out of chunks/, it deletes none of the run's chunks. When it clears
  the way for a chunk or the manifest, it leaves a plain file of that name alone. What it clears in
  place of chunks/ itself is only tested.
- It saves the manifest only after each chunk was found intact or was saved, and the folders were
  synced. A manifest that's saved reads back the same.
- If the catalog or the ledger has the run, even as removed, only input with the recorded checksum can
  change a file in the run's folder. Even that input never removes a manifest that's a plain file.

**Proved of the catalog and the ledger:**
- Reading a catalog that's damaged or unreadable gives an error, and never an empty list. So does
  reading a missing one, unless the ledger is missing too. That `list` reports the error is only tested.
- If the two files differ, a publish, a remove, a prune and a recover go by both: all of their runs,
  less those that the newer file has removed. The order is that of the file with more removals, or
  else the ledger's.

So those four commands may also finish listing or unlisting a run for a command that was killed. They
don't check that run's chunks again.

**Proved of a publish:**
- The run that's named is added only after every chunk of its grid has been read and has matched its
  checksum, and its files and folders have been synced.
- It keeps every other published run, in order, and the record of every removal. If it succeeds, the
  catalog and the ledger both have the run, and were synced.
- A removed name comes back only with the checksum that's recorded for it.
- It saves no file but the catalog and the ledger.

**Proved of a remove and a prune:**
- A remove takes off the list only the run that's named, and a prune only those that it has picked.
  The others stay, in their order, and each that goes is recorded as removed.
- Of the published runs, a prune picks exactly all but the last N, by when they were issued. That it
  removes all that it picks, and leaves unpublished runs alone, is only tested.
- A prune takes a published run off the list only after it has read one that stays, and found its
  manifest and every chunk as published. That it goes ahead whenever there's such a run is only tested.
  So is the check in a dry run, and for a run that a killed removal has left in the catalog alone.
- A run's folder is deleted only after the ledger and the catalog were saved and synced without the
  run, unless neither had its name. A dry run changes no file.

**Proved of a recover:**
- It saves exactly the runs and removals of the catalog and the ledger, put together as above. If just
  one of them is intact, it copies that one. If neither is, it fails, unless both are missing.
- It saves no file but those two. If it succeeds, both were synced, unless there were no runs and no
  ledger.

**Proved of the whole program:** only the code that ingests, publishes, removes, prunes or recovers can
change a file. `list` and `slice` call none of it, but that isn't proved.

**Checked on every call:** a chunk's checksum, before it's saved and whenever it's read. So are the
checksums of the manifest, the catalog and the ledger, and that a manifest lists as many chunks as its grid has.
The proofs rest on those checks, and take two files with one checksum to be the same.

**Only tested:**
- Reading options and a run file's header, noticing that an input has changed, and ties for the
  latest or in a prune.
- Printing a slice, and finding any damage before it starts. Whole commands are compared with a plain
  model on generated grids, variables, boxes and margins. Coordinates are tried to six decimal places.
- That good input is accepted, that a saved catalog or ledger reads back the same, that different runs
  and chunks have different paths, and that an ingest doesn't follow a link into another run's folder.
- That an interrupted ingest ends with the same files when it's run again, and that a published run
  survives. A simulation tries kills, power losses and a failing disk at their file operations, and
  test/large.py kills the real program.
- That an ingest mends a run whatever is in its way. Files, folders, pipes and links are drawn in place
  of each part.
- That published runs keep their values and their order from one command to the next, whatever happens
  to the catalog. Generated histories of removals, losses, backups and recovers are compared with a
  model, and so is `list --all`.
- That a killed publish never leaves a store that needs `recover`, or a listed run that takes other
  input. That a killed recover can be run again, and that an earlier version's store gets its ledger.
- That a removal never cuts a slice short, follows no link and leaves no folder. That a killed one
  leaves each run whole or removed, and ends with the same files when it's run again.
- That `remove` deletes no file in a folder that doesn't count as a run.
- That a name is refused just when a published run's link needs it. Generated chains of links are
  compared with what the disk does once that name is moved aside.
- That commands which run at once act as if they took turns, a prune for each 500 runs.
  A dry run may see a removal half done. An ingest and a publish are proved to take the run's lock,
  but not to keep it. The other locks are only tested.
