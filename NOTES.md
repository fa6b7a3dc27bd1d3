# Notes

## Open questions
- A published run's link may lead nowhere until an ingest makes the folder that it names. Should it then
  block that ingest if it's killed and run again? I chose no, to keep rule 4. So an ingest goes ahead in
  an empty folder, or in one that it made and hasn't finished. After that the link blocks the name.

## Rules that must always hold
1. I never see a run until it's published, and it's never published until every chunk is safely on
   disk.
2. Every value in my slice comes from one run, and is the one that was ingested for that point. If
   the store is damaged I get an error, and never a wrong value.
3. My box gives exactly the points inside it, west to east, with none missing or doubled, even
   across the date line.
4. If my ingest is killed at any moment, running it again keeps the intact chunks, redoes the rest
   and gives the same result.
5. A run that I've published disappears only by my `remove` or `prune`, and comes back only by my
   publishing it again, whatever happens to the catalog.
6. A name that was ever published never takes other input, and never gives other values.
7. After `recover` I have exactly the runs that I published and haven't removed since, with the same
   latest and the same values.
8. A lost catalog never passes for an empty store.
9. A removal, even a killed one, never cuts a slice short or harms a run that stays.
10. A margin of 0 gives me exactly the slice that no margin does, which is my box as I wrote it.
11. A point is printed with the same coordinates and the same value, whatever my margin.
12. A prune never takes away my last whole run.
13. Ingesting or removing one run never harms another published run.
14. A killed removal, run again, still ends with the same files.

README.md gives the limit of rules 5 to 8, for a store that also has no intact ledger, and
of rule 13, for links.

## Other rules
- The latest is the published run that was issued last, and in a tie the one published last. No date
  is refused for being in the future.
- A run whose folder is deleted by hand stays listed until it's removed, and its slices fail.
- An ingest stops at a chunk that the disk can't read, and names its file. It mends the chunk once
  that file is removed. A recover does the same with a catalog or a ledger that the disk can't read.
- Ingesting other input under the name of an unpublished run replaces that run. Once that has
  begun, the earlier input can't be published.
- A published run refuses any input but its own, with the same `--tile`. Ingesting that again mends
  its damaged chunks or manifest. A correction needs a new name.
- The store's folder may be a link, but an ingest refuses a run whose own folder is one, and no
  command follows a link out of the store. An ingest replaces another run that was moved into its
  folder by hand, unless that run is published and linked to it.
- An ingest clears any stray in chunks/, and whatever is in the way of chunks/, a chunk or the manifest.
  It leaves other names in the run's folder alone.
- A chunk that reads right through a link counts as kept. The link gives way to a copy, unless it's just
  the name of an intact chunk. A link in place of chunks/ stays if it leads to a folder inside the run's.
- A manifest that lists more or fewer chunks than its grid has counts as damaged.
- Publishing a listed run again checks its chunks, and doesn't change which run is the latest.
- An ingest, a publish or a removal waits for any other that's working on the same run.
- The input has to be a regular file, since it's read twice, and mustn't change meanwhile.
- A slice checks all of its chunks before it prints, so damage gives an error and no output. Damage
  that happens while it prints cuts the output short, with an error.
- A slice with no points in it succeeds, and prints just the header. An unknown variable is an error.
- A slice keeps the run's order on every axis but longitude, and names each longitude as the run
  does. A variable that's asked for twice comes once. With no `--lon` a slice starts at the run's
  first longitude.
- `--lon 180:-180` is the date line alone, since those are one meridian. A margin widens it as it
  does `--lon 180`.
- If a margin makes WEST and EAST meet or pass each other around the globe, the slice has every
  longitude once, starting at the moved WEST. That goes for a box that was already the whole globe
  too, so `--lon -180:180 --margin 1` starts at 179.
- A margin is read like a box's edge, so `.5`, `5e-1` and `0.5000000` are all 0.5. Neither is rounded.
- CSV prints `NaN` and `Infinity` as such, and -0 as 0. The grid format keeps every bit.
- A publish that's killed or fails may leave its run refusing other input before it's listed.
  Publishing it again, or `recover`, finishes the job. A kill never leaves a store that needs
  `recover`.
- Any publish that succeeds also lists the runs that a killed publish or an older catalog left
  hidden. They count as published before its own.
- A published run with damaged chunks or a damaged manifest is recovered like any other.
- While the ledger is damaged, `list` and `slice` work, and the other commands say to run
  `recover`. A missing ledger stops nothing. The next publish, recover or removal of a once
  published run writes it again.
- A publish gives a store its missing ledger even if it then refuses its own run.
- A store's path that ends in `/.` is taken without that, even in errors, and even if the folder is
  yet to be made.
- `recover` fails if the store's folder doesn't exist.
- `list --all` counts a link in runs/, or a folder with a file or a link somewhere in it. It leaves
  out empty folders, plain files in runs/ itself, and names that no run could have. README.md says
  what else it leaves out where there's no catalog or ledger.
- To `remove`, a name that was never published is unknown unless runs/ has a link of that name, or a
  folder that counts as a run and has something in it. So removing such a run twice exits with 1 the
  second time. An empty folder of that name is deleted all the same.
- A prune also finishes any killed removal of a once published run, and prints it among its own. It
  leaves that run alone if its input has been ingested since.
- A removal that's killed or fails may leave a run listed and whole that the ledger has as removed.
  The next publish, recover, remove or prune that succeeds takes it off the list, unless that's a
  publish of the run itself. Such a publish brings back any removed run whose files are still whole.
- Until `removed RUN` is printed, a power loss may put a run that had left the list back on it, whole.
- To a prune, a run with a file that can't be read isn't whole. It tries the runs that it keeps from
  the one published last, and doesn't hold up a publish of any of them as it reads.
- Finishing a killed removal counts as taking a run off the list while `list` still shows that run.
  If no other run is published, a prune then refuses and names that one. `remove` finishes it.
- A dry run waits for no other command, so it counts a removal that's under way as a killed one.
- A prune takes up to 500 runs off the list at once, and then deletes their files in order. A slow
  slice of one holds up the deletion of those after it, and any ingest or publish of them.
- A removal refuses a folder that another run was moved into by hand, while that run's own name is a
  link to it and its manifest is intact, even if it isn't published. It refuses a second link to that
  folder too.
- If any run that a prune picks is refused for a link, it removes none, and a dry run fails likewise.
  That holds even if the linked run is picked too. Removing the linked run first lets it through.
