#!/bin/sh
# Tests the output and exit codes of the built program, $PROGRAM. It runs in an empty folder.
set -eu

expect_exit() {
  expected=$1
  shift
  code=0
  "$PROGRAM" "$@" > out 2> err || code=$?
  [ "$code" = "$expected" ] || { echo "$*: exited with $code: $(cat err)"; exit 1; }
}

expect_output() {
  printf '%s\n' "$@" | diff - out
}

# Four values, each of which is the float 1.
printf '%s' '{"run":"a","issued":"2027-01-06T00:00:00Z","variables":["t"],"hours":[0],' > a.grid
printf '%s\n' '"levels":[850],"latitudes":[0],"longitudes":[-180,-90,0,90]}' >> a.grid
for _ in 1 2 3 4; do printf '\000\000\200\077' >> a.grid; done

expect_exit 0 deep/store ingest a.grid --tile 2
expect_output 'ingested a: 2 chunks written, 0 kept'
expect_exit 0 deep/store ingest a.grid --tile 2
expect_output 'ingested a: 0 chunks written, 2 kept'
expect_exit 1 deep/store slice
expect_exit 0 deep/store publish a
expect_exit 0 deep/store slice --lon 90:-180
expect_output run,variable,hour,level,latitude,longitude,value a,t,0,850,0,90,1 a,t,0,850,0,-180,1

# An ingest clears what's in its way. Of a link, only the link goes.
echo mine > mine
rm deep/store/runs/a/manifest deep/store/runs/a/chunks/0
mkdir -p deep/store/runs/a/manifest/stray deep/store/runs/a/chunks/.rsync-partial/stray
ln -s "$PWD/mine" deep/store/runs/a/chunks/0
expect_exit 0 deep/store ingest a.grid --tile 2
expect_output 'ingested a: 1 chunks written, 1 kept'
[ ! -s err ]
[ "$(cat mine)" = mine ]

rm deep/store/catalog
expect_exit 1 deep/store list
grep -q recover err
expect_exit 0 deep/store recover
expect_output 'recovered 1 published runs'
expect_exit 0 deep/store list
expect_output 'a 2027-01-06T00:00:00.000Z latest'
expect_exit 1 deep/missing recover
[ ! -e deep/missing ]

expect_exit 2 deep/store slice --lon 0:361
expect_exit 2 deep/store slice --lat 170:-170
expect_exit 2 deep/store publish ../a
expect_exit 1 deep/store ingest deep

# Output that can't be written is a failure like any other.
for command in 'ingest a.grid --tile 2' 'publish a' list slice recover 'remove a'; do
  code=0
  "$PROGRAM" deep/store $command > /dev/full 2> err || code=$?
  [ "$code" = 1 ] || { echo "$command > /dev/full: exited with $code: $(cat err)"; exit 1; }
done
