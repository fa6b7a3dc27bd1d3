# Notes

## Open questions
- **Should published runs stay protected if the catalog is lost?** Only the catalog says that a run
  is published. While it's missing, `list` is empty and an ingest of other input overwrites a
  published run with no warning, against rule 5. Rebuilding it in another order can make a faulty run
  the latest in place of its correction. A record of the publish in each run's folder would prevent
  both, but changes the store's format and makes a publish two writes.
- **Which run is "the latest"?** Here it's the published run that was issued last, so that
  publishing an old run late doesn't take forecasters back in time. Of two that were issued at the
  same moment, it's the one that was published last. So a run that's published with a mistyped year,
  such as 2072, stays the latest. A publish could refuse a date in the future.
- **How do old runs leave the store?** The spec doesn't say, so no command removes one. A run whose
  folder is removed by hand stays listed, and its slices fail.
- **Should an ingest write over a chunk that the disk can't read?** Here it stops and names the file,
  since the disk may be failing, and mends the chunk once that file is removed.

## Rules that must always hold
1. I never see a run until it's published, and it's never published until every chunk is safely on
   disk.
2. Every value in my slice comes from one run, and is the one that was ingested for that point. If
   the store is damaged I get an error, and never a wrong value.
3. My box gives exactly the points inside it, west to east, with none missing or doubled, even
   across the date line.
4. If my ingest is killed at any moment, running it again keeps the intact chunks, redoes the rest
   and gives the same result.
5. A run that I've published never changes or disappears.

## Other rules
- Ingesting other input under the name of an unpublished run replaces that run. Once that has
  begun, the earlier input can't be published.
- A published run refuses any input but its own, with the same `--tile`. Ingesting that again mends
  its damaged chunks or manifest. A correction needs a new name.
- The store's folder may be a link, but an ingest refuses a run whose own folder is one, and no
  command follows a link out of the store. An ingest replaces whatever is in its run's folder, even
  if another run was moved there by hand.
- A manifest that lists more or fewer chunks than its grid has counts as damaged.
- Publishing a run again checks its chunks, and doesn't change which run is the latest.
- An ingest or a publish waits for any other that's working on the same run.
- The input has to be a regular file, since it's read twice, and mustn't change meanwhile.
- A slice checks all of its chunks before it prints, so damage gives an error and no output. Damage
  that happens while it prints cuts the output short, with an error.
- A slice with no points in it succeeds, and prints just the header. An unknown variable is an error.
- A slice keeps the run's order on every axis but longitude, and names each longitude as the run
  does. A variable that's asked for twice comes once. With no `--lon` a slice starts at the run's
  first longitude.
- `--lon 180:-180` is the date line alone, since those are one meridian.
- CSV prints `NaN` and `Infinity` as such, and -0 as 0. The grid format keeps every bit.
- If the catalog is damaged, commands fail until it's removed. Publishing each run again rebuilds it.
