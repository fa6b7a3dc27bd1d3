# Notes

## Open questions
- **Which run is "the latest"?** Here it's the published run that was issued last, so that
  publishing an old run late doesn't take forecasters back in time. Of two that were issued at the
  same moment, it's the one that was published last.
- **How do old runs leave the store?** The spec doesn't say, so no command removes one.

## Rules that must always hold
1. I never see a run until it's published, and it's never published until every chunk is safely on
   disk.
2. Every value in my slice comes from one run, and is the one that was ingested for that point. If
   the store is damaged I get an error, and never a wrong value.
3. My box gives exactly the points inside it, west to east, with none missing or doubled, even
   across the date line.
4. If my ingest is killed at any moment, running it again keeps the intact chunks, redoes the rest
   and gives the same result.
5. A run that I've published never changes or disappears.
