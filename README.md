# gridstore

gridstore is a command that keeps weather forecasts in a folder, which is called the *store*. A *run* is
one complete forecast from a weather model. It has grids of values, such as temperature, for each
forecast hour and height level.

An operator *ingests* a run, which copies it into the store in small files called *chunks*, and then
*publishes* it. Forecasters can then ask for a *slice*, which is the part of a run inside a box of
latitudes and longitudes. They never see a run that's only partly there, and a box may cross the date line.

## Try it

You need Stet and Python 3. Run these commands from the top of the project. They build the program, make
up a small run, ingest it into a new store named `store`, publish it and print a slice.

    stet build -o tmp/gridstore && cd tmp
    python3 ../examples/sample_run.py > demo.grid
    ./gridstore store ingest demo.grid
    ./gridstore store publish demo-2027010600
    ./gridstore store list
    ./gridstore store slice --hours 6 --levels 850 --lat 50 --lon 175:-175

The four `gridstore` commands print this:

    ingested demo-2027010600: 9 chunks written, 0 kept
    published demo-2027010600
    demo-2027010600 2027-01-06T00:00:00.000Z latest
    run,variable,hour,level,latitude,longitude,value
    demo-2027010600,temperature,6,850,50,175,269.21
    demo-2027010600,temperature,6,850,50,177.5,269.07
    demo-2027010600,temperature,6,850,50,-180,268.93
    demo-2027010600,temperature,6,850,50,-177.5,268.79
    demo-2027010600,temperature,6,850,50,-175,268.65

Every command starts with the store's folder. It exits with 2 if the command line is wrong, and with 1
for any other failure.

## Ingesting a run

`ingest FILE` copies a run file into the store, and makes the store if there isn't one. If it's killed,
run it again. It keeps the chunks that are intact, and writes the rest.

A run file is one line of JSON, followed by a little-endian 32-bit float for every point. The floats are
ordered by variable, hour, level, latitude and longitude, and the last of those changes fastest.
[examples/sample_run.py](examples/sample_run.py) shows how to write one.

| In the JSON | What it holds |
|-|-|
| `run` | This is the run's name. It starts with a lower-case letter or a digit, and goes on with those or with `.`, `_` and `-`. |
| `issued` | This is the RFC 3339 time that the hours count from. |
| `variables` | This is a list of different names, which may have capitals. |
| `hours`, `levels`, `latitudes` | Each is a list of numbers that only rise or only fall. |
| `longitudes` | This is a list of numbers from -360 to 360. They run east, and stop before they reach the first again. |

Coordinates have at most six decimal places. They needn't be evenly spaced or cover the globe.

A chunk holds 256 by 256 points of one variable, hour and level, and `--tile N` makes that N by N. An
ingest ends by saving the run's *manifest*, which lists its axes and the checksum of each chunk.

Once a run has been published, its name takes only the same input with the same `--tile`. Ingesting that
again mends any damage to the run. A corrected forecast needs a new name.

- **Only the manifest records `--tile`.** If you use that option, make a note of it, since you'll need it to
  mend a run that has lost its manifest.

## Publishing a run

`publish RUN` checks every chunk of the run, and then shows the run to readers. `list` prints the
published runs in the order that they were issued, and marks the last one as the *latest*. Of two that
were issued together, the one that was published later comes last.

The list is kept in a file called the *catalog*, and a second copy is kept in the *ledger*.

- **A lock on the store's folder, as by `flock`, holds up a publish.** The program locks that folder itself,
  so have your own scripts lock something else.

## Slicing a run

`slice` prints the latest run as CSV, with a line for each point. These options narrow it or change it.

| Option | What it does |
|-|-|
| `--run NAME` | It reads that published run in place of the latest. |
| `--variable NAME` | It selects that variable. This is the only option that can be repeated. |
| `--hours FROM:TO`, `--levels FROM:TO`, `--lat SOUTH:NORTH` | Each selects all that's between its two ends, which may be in either order. |
| `--lon WEST:EAST` | It selects all that you pass going east from WEST to EAST. So `170:-170` and `170:190` are the same box, and `-180:180` is the whole globe. |
| `--margin DEG` | It widens the box by DEG degrees on each side. DEG is from 0 to 180, with at most six decimal places. |
| `--format grid` | It prints a run file in place of CSV. |

A range includes its ends, and one number stands for both ends. An axis with no option is taken whole.

A margin moves the edges of `--lat` and `--lon`, and of no other option. On a quarter-degree run,
`--lat 51.47 --lon -0.45 --margin 0.25` gives the four points around that place. A northern or southern
edge stops at the pole. WEST and EAST move by degrees of longitude, the same at every latitude.

- **`--lon 360:0` is one meridian,** and so is `--lon 180:-180`. For the whole globe, write `0:360` or
  `-180:180`, or leave the option out.
- **Only the exit code and the error show that a CSV was cut short,** as it is if a chunk is damaged while
  the slice prints. The CSV has no last line that says it's complete, so check the exit code.
- **A slice in the grid format has its run's name.** If you ingest it where that run is unpublished, it
  replaces the run. If you then publish it, that store refuses the whole run under that name for good.

## Removing runs

    ./gridstore store list --all
    ./gridstore store prune --keep 8 --dry-run
    ./gridstore store prune --keep 8
    ./gridstore store remove demo-2027010600

`list --all` adds the line `RUN unpublished` for each other run that has files in the store.
`prune --keep 8` removes all but the last 8 runs that `list` shows, and leaves unpublished runs alone. With
`--dry-run`, it prints `would remove RUN` for each and changes nothing. `remove` removes one run, in whatever
state it's in. Both commands print `removed RUN` once the run's files are gone for good. If either is
killed, run it again.

A prune takes runs off the list only if one that it keeps is *whole*, with its manifest and every chunk
as they were published. It reads that run to find out. If none is whole, it changes nothing and fails, and
names the latest run for you to ingest again or remove. A dry run answers in the same way. `remove` makes
no such check.

A run leaves the list first, and its files go when the slices that were reading it are over. Runs that
aren't being removed can be ingested, published and sliced meanwhile.

A name that was ever published goes on refusing other input. To bring its run back, ingest its own
input with the same `--tile`, and publish it. Any other name is free once its run is removed.

- **An unread slice, or a run that can't be deleted, holds up every later prune, so the disk can fill.** A
  removal waits for a slice whose output nobody reads, and each later prune stops at the same run.
- **A run dated in the future is the latest, so a prune keeps it and removes real ones.** No date is refused,
  so remove a run with a mistyped year before you prune.
- **On a completely full disk, first remove a run that was never published,** such as the one whose
  ingest failed. Removing any other needs room for a new catalog and ledger.
- **A long prune needs just over 500 open files,** since it locks up to 500 runs at once.
- **Where there's no catalog or ledger, a run is known by its files' names alone.** A folder in runs/ then
  counts as a run only if it directly holds `manifest` or `chunks`. `list --all` leaves out any other, and
  `remove` refuses it. But a folder of your own that has either name in it is removed with all that it
  holds, and an ingest puts those names there. Once a `catalog` or a `ledger` is beside runs/, every folder
  counts.

## What's in a store

| File | What it holds |
|-|-|
| `catalog` | It lists the published runs and the removed ones, each with its manifest's checksum. |
| `ledger` | It has the same list again, for when the catalog is lost. |
| `runs/NAME/manifest` | It has the run's axes, and the checksum of each chunk. |
| `runs/NAME/chunks/N` | It has the values of chunk N. Anything else in chunks/ is a *stray*. |
| `runs/NAME/.new` | This empty file is there while an ingest fills a new folder that a link leads to. |
| `removing/NAME` | This empty file is there while a removal has yet to delete the run's files. |

Every file is written whole, synced and then renamed. An ingest works out each chunk's checksum from
its input, clears whatever is in the way, writes the chunks that don't match, and saves the manifest
last. A publish checks every chunk, and syncs the run's files in case they were copied in by hand. It
then replaces the ledger and the catalog, in that order. A removal replaces them in the same way before it
deletes anything. A slice takes a shared lock on its run's chunks/, which needs no write access and holds
up only a removal.

Readers follow the checksums down from the catalog. The checksums are 64-bit xxHash, which finds accidents
but not tampering.

On a four-core machine, a 5 GB run (1,200 quarter-degree global fields) took 10 s and 41 MB of
memory to ingest, and 1 s to publish. With the files cached, a slice of one point at every hour and level
took 0.13 s, and a prune took 1.3 s to check the run. Removing a 2.8 GB run took 3 s.

## Runs that were moved and linked

You may move a run's folder within the store, and leave a symbolic link to it in runs/. If a published
run's link reaches a folder in or through another name, then `ingest`, `remove` and `prune` refuse that
name and say which run needs it, even if that run is damaged. A link that leads nowhere blocks nothing.

When a removal or an ingest deletes a link, it deletes only the link, and not what that leads to. So
removing a linked run deletes just its link.

- **No command looks outside the store.** A link that ends out there counts as leading nowhere. So does one
  that comes back through an outside link to a folder below runs/. No slice can follow either.
- **These refusals begin when the run is published,** so don't publish it while a name that it needs is
  being ingested or removed.

## If the catalog is lost

While the catalog is damaged, or is missing from a store that has a ledger, every other command
fails and tells you to run this:

    ./gridstore store recover

It puts the catalog right, and prints a line such as `recovered 1 published runs`. The catalog then lists
exactly the runs that were published and not removed, in their order, whatever is in runs/. `recover` mends
a lost ledger from the catalog in the same way. It's safe on a healthy store, beside other commands, and
after a kill.

Run it too after putting back an older catalog. An older catalog hides newer runs, and may list removed ones
whose slices fail, but it opens no name to other input.

- **Under an older catalog, `list --all` calls the newer published runs `unpublished`.** `remove` deletes
  such a run if you ask it to, so run `recover` before you trust that word.
- **Only the catalog and the ledger say what was published or removed.** The table says what happens when
  they can't mend each other.

| If | Then |
|-|-|
| Both are missing. | Nothing counts as published, and any name takes other input, even a removed run's. That's also how a store looks whose runs were only ingested. |
| One is damaged, and the other is damaged or missing. | `recover` refuses. Restore either from a backup and run it again. Or remove both, and publish the runs again in their first order. |
| The only intact one is an older copy. | Whatever was published or removed since is forgotten. Newer names take other input, and removed runs are listed without their files. Publish and remove those again, in their order. If both files are older copies, the newer one counts. |
| They disagree, as when one is another store's. | `ingest`, `publish`, `remove`, `prune` and `recover` refuse. Remove the wrong one, and run `recover`. |

## Upgrading from an earlier version

A store gets its ledger when a run is first published. One that was written before there were ledgers gets
it at the first `publish`, `recover` or removal of a published run that finds its catalog intact. So run
`recover` once after upgrading.

- **A run that a version from before the ledger publishes is unprotected until the next publish or recover**
  by today's program. Until then it's only in the catalog, and is forgotten if that's lost.
- **Upgrade every copy of the program before the first removal.** A removal doesn't wait for the slices of
  versions that had no `remove`, and those versions refuse a store from which a published run has been
  removed.

## What's proved, and what's tested

Stet's compiler proves the claims in the code for every input, while a test tries only some. In short, it's
proved that a slice is made of the right points and values, that a run is published only after its chunks
were checked and synced, and that a prune finds a whole run to keep before it takes a published one off
the list. Printing, surviving a kill or a power loss, protecting linked runs and running commands side by
side are only tested. The lists below give the exact bounds of each.

The proofs are about one command at a time. They say what it does with what it has read, and not
that it succeeds or never panics. They know a run's files only by their paths, so protecting a run that
was moved or linked into another's folder is only tested. [src/layouts.stet](src/layouts.stet) defines
where a point belongs.

**Proved of a slice:**
- It reads one run in the catalog: the one that's named, or else one with the latest issue time. That
  run's manifest has the checksum that the catalog records.
- It has exactly the run's variables, hours, levels and latitudes that were asked for, in the run's
  order. Its longitudes are exactly those inside the box, each once, from west to east. No run can
  have a meridian twice.
- Each of its rows is handed over for printing once, in order, with its own variable, hour, level
  and latitude. Each value in a row is the one that the input behind the manifest had for that
  point, unless a damaged chunk has the right checksum by chance. The proof stops there, so printing
  is only tested.

**Proved of a margin:**
- Any box can be widened by any margin. It keeps its own latitudes and longitudes, and gains exactly
  those within the margin of an edge. Its longitudes start at the moved WEST.
- A larger margin never loses a point. A margin of 0 selects the same points, in the same order.
- The proofs of a slice start from the widened box. Passing that box to the slice is only tested.

**Proved of an ingest:**
- Its manifest lists the checksum of every chunk of the input's grid, provided that the input doesn't
  change meanwhile. Each point's value is in its chunk, and no two chunks have the same number.
- It writes a chunk from its input only if it found that chunk's file missing or with the wrong
  checksum. When it clears strays out of chunks/, it deletes none of the run's chunks. When it clears
  the way for a chunk or the manifest, it leaves a plain file of that name alone. What it clears in
  place of chunks/ itself is only tested.
- It saves the manifest only after each chunk was found intact or was saved, and the folders were
  synced. A manifest that's saved reads back the same.
- If the catalog or the ledger has the run, even as removed, only input with the recorded checksum can
  change a file in the run's folder. Even that input never removes a manifest that's a plain file.

**Proved of the catalog and the ledger:**
- Reading a catalog that's damaged or unreadable gives an error, and never an empty list. So does
  reading a missing one, unless the ledger is missing too. That `list` reports the error is only tested.
- If the two files differ, a publish, a remove, a prune and a recover go by both: all of their runs,
  less those that the newer file has removed. The order is that of the file with more removals, or
  else the ledger's.

So those four commands may also finish listing or unlisting a run for a command that was killed. They
don't check that run's chunks again.

**Proved of a publish:**
- The run that's named is added only after every chunk of its grid has been read and has matched its
  checksum, and its files and folders have been synced.
- It keeps every other published run, in order, and the record of every removal. If it succeeds, the
  catalog and the ledger both have the run, and were synced.
- A removed name comes back only with the checksum that's recorded for it.
- It saves no file but the catalog and the ledger.

**Proved of a remove and a prune:**
- A remove takes off the list only the run that's named, and a prune only those that it has picked.
  The others stay, in their order, and each that goes is recorded as removed.
- Of the published runs, a prune picks exactly all but the last N, by when they were issued. That it
  removes all that it picks, and leaves unpublished runs alone, is only tested.
- A prune takes a published run off the list only after it has read one that stays, and found its
  manifest and every chunk as published. That it goes ahead whenever there's such a run is only tested.
  So is the check in a dry run, and for a run that a killed removal has left in the catalog alone.
- A run's folder is deleted only after the ledger and the catalog were saved and synced without the
  run, unless neither had its name. A dry run changes no file.

**Proved of a recover:**
- It saves exactly the runs and removals of the catalog and the ledger, put together as above. If just
  one of them is intact, it copies that one. If neither is, it fails, unless both are missing.
- It saves no file but those two. If it succeeds, both were synced, unless there were no runs and no
  ledger.

**Proved of the whole program:** Only the code that ingests, publishes, removes, prunes or recovers can
change a file. `list` and `slice` call none of it, but that isn't proved.

**Checked on every call:** A chunk's checksum is checked before it's saved and whenever it's read. So are the
checksums of the manifest, the catalog and the ledger, and that a manifest lists as many chunks as its grid has.
The proofs rest on those checks, and take two files with one checksum to be the same.

**Only tested:**
- Options and a run file's header are read correctly, and an input that has changed is noticed. Ties for the
  latest, or in a prune, go to the run that was published last.
- A slice is printed correctly, and any damage is found before it starts. Whole commands are compared with a
  plain model on generated grids, variables, boxes and margins. Coordinates are tried to six decimal places.
- Good input is accepted, and a saved catalog or ledger reads back the same. Different runs and chunks have
  different paths, and an ingest doesn't follow a link into another run's folder.
- An interrupted ingest ends with the same files when it's run again, and a published run survives. A
  simulation tries kills, power losses and a failing disk at their file operations, and test/large.py kills
  the real program.
- An ingest mends a run whatever is in its way. The tests put files, folders, pipes and links in place of
  each part.
- Published runs keep their values and their order from one command to the next, whatever happens to the
  catalog. Generated histories of removals, losses, backups and recovers are compared with a model, and so is
  `list --all`.
- A killed publish never leaves a store that needs `recover`, or a listed run that takes other input. A
  killed recover can be run again, and an earlier version's store gets its ledger.
- A removal never cuts a slice short, follows no link and leaves no folder. A killed one leaves each run
  whole or removed, and ends with the same files when it's run again.
- `remove` deletes no file in a folder that doesn't count as a run.
- A name is refused just when a published run's link needs it. Generated chains of links are compared with
  what the disk does once that name is moved aside.
- Commands that run at once act as if they took turns, though a prune takes a turn for each 500 runs, and a
  dry run may see a removal half done. An ingest and a publish are proved to take the run's lock, but not to
  keep it. The other locks are only tested.

## Working on the program

Run `stet prove --thorough` for the proofs, and `stet test --thorough --scripts` for the tests.
[NOTES.md](NOTES.md) has the rules that must always hold, and the finer ones that this page leaves out.

[src/main.stet](src/main.stet) reads the command line, and calls ingest.stet, publish.stet, slices.stet or
removal.stet. Only store.stet and its parts in src/store/ touch a store's files, and they also carry out
`recover`. The tests in src/commands/ run whole commands on a simulated machine, with a file for each
subject. The scripts in test/ run the built program.
