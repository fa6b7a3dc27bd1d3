# gridstore

Keeps weather forecast runs in files, cut into chunks. An operator ingests a run and publishes it,
and forecasters ask for slices of it, which may cross the date line.

    stet build -o tmp/gridstore && cd tmp
    python3 ../examples/sample_run.py > demo.grid

    ./gridstore store ingest demo.grid          # if it's killed, run it again
    ./gridstore store publish demo-2027010600
    ./gridstore store list
    ./gridstore store slice --hours 6 --levels 850 --lat 50 --lon 175:-175

The last command prints:

    run,variable,hour,level,latitude,longitude,value
    demo-2027010600,temperature,6,850,50,175,269.21
    demo-2027010600,temperature,6,850,50,177.5,269.07
    demo-2027010600,temperature,6,850,50,-180,268.93
    demo-2027010600,temperature,6,850,50,-177.5,268.79
    demo-2027010600,temperature,6,850,50,-175,268.65

It exits with 2 for a wrong command line, and with 1 for any other failure.

## Slices

| Option | It selects |
|-|-|
| `--run NAME` | that run, in place of the published one that was issued last |
| `--variable NAME` | that variable, and can be repeated |
| `--hours FROM:TO`, `--levels FROM:TO`, `--lat SOUTH:NORTH` | all that's between the two, in either order |
| `--lon WEST:EAST` | all that's passed going east from WEST to EAST. `170:-170` and `170:190` are the same box, and `-180:180` is the whole globe |
| `--format grid` | a run file in place of CSV |

A range includes its ends, and one number stands for both. An axis with no option is taken whole.

## Run files

A run file is one line of JSON, and then a little-endian 32-bit float for every point. They're
ordered by variable, hour, level, latitude and longitude, and the last changes fastest.
[examples/sample_run.py](examples/sample_run.py) writes one.

| In the JSON | It is |
|-|-|
| `run` | a name: a lower-case letter or a digit, and then any of those or `.`, `_` and `-` |
| `issued` | an RFC 3339 time, which the hours count from |
| `variables` | a list of different names, which may have capitals |
| `hours`, `levels`, `latitudes` | lists of numbers that only rise or only fall |
| `longitudes` | a list of numbers from -360 to 360 that run east, and stop before they reach the first again |

Coordinates have at most six decimal places, and needn't be evenly spaced or cover the globe.

## The store

    catalog              the published runs, each with the checksum of its manifest
    runs/NAME/manifest   the run's axes, and the checksum of each chunk
    runs/NAME/chunks/N   256 by 256 points of one variable, hour and level (ingest --tile sets the size)

Every file is written whole, synced and then renamed. An ingest works out each chunk's checksum from
its input, writes the chunks that don't match, and saves the manifest last. A publish checks every
chunk, and then replaces the catalog. Readers take no locks, and follow the checksums down from the
catalog. Those are 64-bit xxHash, which finds accidents but not tampering.

On a four-core machine, a 5 GB run (1,200 quarter-degree global fields) took 10 s and 41 MB of
memory to ingest, and 1 s to publish. With the files cached, one point at every hour and level took
0.13 s.

## What's proved, and what's tested

**Proved:**
- The columns that are picked for a box are exactly those inside it, each once, from west to east,
  and no run can have a meridian twice. The hours, levels and latitudes that are picked are exactly
  those in their ranges.
- A run is added to the catalog only after each chunk in its manifest has been read and has matched
  its checksum, and its folders have been synced.
- The catalog that a publish saves has every entry of the one that it read, unchanged.
- A slice is opened on one run in the catalog: the one that's named, or else one that no other was
  issued after.
- No two chunks of a run have the same number.

**Checked on every call:** a chunk's checksum, before it's saved and whenever it's read.

**Only tested:**
- Fetching and printing the values for the points that were picked, which is compared with a plain
  model on generated grids and boxes. Also reading run files and options, and ties for the latest.
- That an interrupted ingest keeps its intact chunks and ends with the same files, and that a
  published run survives. A simulation tries kills, power losses and a failing disk at their file
  operations, and test/large.py kills the real program.
- That commands which run at once act as if they took turns.
