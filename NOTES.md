# Notes

## Rules that must always hold
1. I never see a run until it's published, and it's never published until every chunk is safely on
   disk.
2. Every value in my slice comes from one run, and is the one that was ingested for that point. If
   the store is damaged I get an error, and never a wrong value.
3. My box, widened by just the margin that I give, has exactly the points inside it, under their own
   coordinates. They come west to east, with none missing or doubled, even across the date line.
4. If my ingest or removal is killed at any moment, running it again ends with the same files. An
   ingest keeps the intact chunks and redoes the rest, and a link that led nowhere never blocks it.
5. A run that I've published disappears only by my `remove` or `prune`, and comes back only by my
   publishing it again, whatever happens to the catalog. So after `recover` I have exactly those
   runs, with the same latest and the same values.
6. A name that was ever published never takes other input, and never gives other values.
7. A lost catalog never passes for an empty store.
8. An ingest or a removal, even a killed one, never harms another published run. Nor does a removal
   harm any run that stays, or cut a slice short.
9. A prune never takes away my last whole run.

README.md gives the limit of rules 5 to 7, for a store that also has no intact ledger, and
of rule 8, for links.

## Other rules

### Ingesting
- The input has to be a regular file, since it's read twice, and mustn't change meanwhile.
- Ingesting other input under the name of an unpublished run replaces that run. Once that has
  begun, the earlier input can't be published.
- An ingest clears any stray in chunks/, and whatever is in the way of chunks/, a chunk or the manifest.
  It leaves other names in the run's folder alone.
- An ingest stops at a chunk that the disk can't read, and names its file. It mends the chunk once
  that file is removed. A recover does the same with a catalog or a ledger that the disk can't read.
- An ingest, a publish or a removal waits for any other that's working on the same run.

### Publishing
- Publishing a listed run again checks its chunks, and the run keeps its place in the order. But after a
  killed removal of that run it counts as published last, so it can become the latest in a tie.
- A publish that's killed or fails may leave its run refusing other input before it's listed.
  Publishing it again, or `recover`, finishes the job.
- Any publish that succeeds also lists the runs that a killed publish or an older catalog left
  hidden. They count as published before its own.
- A publish gives a store its missing ledger even if it then refuses its own run.
- A manifest that lists more or fewer chunks than its grid has counts as damaged.

### Slicing
- A slice with no points in it succeeds, and prints just the header. An unknown variable is an error.
- A slice names each longitude as the run does. With no `--lon` it starts at the run's first
  longitude. A variable that's asked for twice comes once.
- A margin widens `--lon 180:-180` as it does `--lon 180`.
- If a margin makes WEST and EAST meet or pass each other around the globe, the slice has every
  longitude once, starting at the moved WEST. That goes for a box that was already the whole globe
  too, so `--lon -180:180 --margin 1` starts at 179.
- A margin is read like a box's edge, so `.5`, `5e-1` and `0.5000000` are all 0.5. Neither is rounded.
- CSV prints `NaN` and `Infinity` as such, and -0 as 0. The grid format keeps every bit.
- A slice checks all of its chunks before it prints, so damage gives an error and no output.

### Listing and removing
- A run whose folder is deleted by hand stays listed until it's removed, and its slices fail.
- `list --all` counts a link in runs/, or a folder with a file or a link somewhere in it. It leaves
  out empty folders, plain files in runs/ itself, and names that no run could have.
- To `remove`, a name that was never published is unknown unless runs/ has a link of that name, or a
  folder that counts as a run and has something in it. So removing such a run twice exits with 1 the
  second time. An empty folder of that name is deleted all the same.
- A removal that's killed or fails may leave a run listed and whole that the ledger has as removed.
  The next publish, recover, remove or prune that succeeds takes it off the list, unless that's a
  publish of the run itself. Such a publish brings back any removed run whose files are still whole.
- Until `removed RUN` is printed, a power loss may put a run that had left the list back on it, whole.

### Pruning
- A prune also finishes any killed removal of a once published run, and prints it among its own. It
  leaves that run alone if its input has been ingested since.
- Finishing a killed removal counts as taking a run off the list while `list` still shows that run.
  If no other run is published, a prune then refuses and names that one. `remove` finishes it.
- To a prune, a run with a file that can't be read isn't whole. It tries the runs that it keeps from
  the one published last, and doesn't hold up a publish of any of them as it reads.
- A prune takes up to 500 runs off the list at once, and then deletes their files in order. A slow
  slice of one holds up the deletion of those after it, and any ingest or publish of them.
- A dry run waits for no other command, so it counts a removal that's under way as a killed one.

### Links and paths
- The store's folder may be a link, but an ingest refuses a run whose own folder is one.
- An ingest replaces another run that was moved into its folder by hand, unless that run is published
  and linked to it.
- An ingest goes ahead in an empty folder, or in one that it made and hasn't finished, even if a
  published run's link now leads there. Once it has finished, the link blocks the name.
- A chunk that reads right through a link counts as kept. The link gives way to a copy, unless it's just
  the name of an intact chunk. A link in place of chunks/ stays if it leads to a folder inside the run's.
- A removal refuses a folder that another run was moved into by hand, while that run's own name is a
  link to it and its manifest is intact, even if it isn't published. It refuses a second link to that
  folder too.
- If any run that a prune picks is refused for a link, it removes none, and a dry run fails likewise.
  That holds even if the linked run is picked too. Removing the linked run first lets it through.
- A store's path that ends in `/.` is taken without that, even in errors, and even if the folder is
  yet to be made.

### Lost records
- While the ledger is damaged, `list` and `slice` work, and the other commands say to run
  `recover`. A missing ledger stops nothing. The next publish, recover or removal of a once
  published run writes it again.
- `recover` fails if the store's folder doesn't exist.
