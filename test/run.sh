#!/bin/sh
# Tests the output and exit codes of the built program, $PROGRAM. It runs in an empty folder.
set -eu

# Four values, each of which is the float 1.
printf '%s' '{"run":"a","issued":"2027-01-06T00:00:00Z","variables":["t"],"hours":[0],' > a.grid
printf '%s\n' '"levels":[850],"latitudes":[0],"longitudes":[-180,-90,0,90]}' >> a.grid
for _ in 1 2 3 4; do printf '\000\000\200\077' >> a.grid; done

test "$("$PROGRAM" deep/store ingest a.grid --tile 2)" = 'ingested a: 2 chunks written, 0 kept'
test "$("$PROGRAM" deep/store ingest a.grid --tile 2)" = 'ingested a: 0 chunks written, 2 kept'
