# Reviews

## 2027-01-06, at 1db5333

I found two small bugs, and both need a store that was changed by hand. No slice gave a wrong value,
or a missing or doubled point, and I found nothing wrong with `--margin`.

### What I tried, on the built program
- 6,000 boxes and margins on 150 random grids, in both formats, against a model of my own. They had
  uneven axes, edges a millionth of a degree from a point, the poles, and longitudes out to ±360.
- 1,558 kills and disk errors, each at one system call of an ingest, a publish, a remove, a prune or
  a recover. Listed runs stayed whole, and running the command again gave the same files.
- 57,000 commands of every kind, 12 at a time, on five names. None hung, reported damage or gave
  other values.
- A 2.5 GB run, killed four times and then read back byte for byte, and removed during a slice. Its
  input was also changed and cut short during an ingest.
- 100,000 fields, 720,000 longitudes, and a prune of 1,200 runs. The slowest command took 17 s.
- Odd dates, numbers, names and paths, stored files cut short, links, one store inside another,
  lost output, and a slice piped into an ingest.

I didn't try a real power loss, a network disk, a second user or an earlier version of the program.

### Bugs, worst first
Each starts from a store `s` in which run `a` has been ingested from a.grid and published.

**1. Removing one name can harm a published run that's read through a link.**

    mv s/runs/a s/runs/x && ln -s x s/runs/a
    truncate -s 20 s/runs/x/manifest
    gridstore s remove x

It should refuse, as it does while the manifest is intact. NOTES.md says that a removal "refuses a
folder that another run was moved into by hand, while that run's own name is a link to it", and rule
9 says that it never harms a run that stays. It printed `removed x` and deleted a's intact chunks,
and `a` is still listed as the latest. `list --all` invites this, since it shows `x unpublished`.

A healthy run is harmed too, if its link only passes through the folder:

    mkdir s/runs/x && mv s/runs/a s/runs/y
    ln -s ../y s/runs/x/hop && ln -s x/hop s/runs/a
    gridstore s remove x

It printed `removed x`. A slice of `a` worked before, and now fails with "the manifest of run a is
missing or damaged". Here the files survive, in runs/y.

**2. An ingest can't mend a run that has a stray folder among its chunks,** such as an interrupted
copy may leave.

    mkdir s/runs/a/chunks/.rsync-partial && touch s/runs/a/chunks/.rsync-partial/0
    rm s/runs/a/manifest
    gridstore s ingest a.grid

It should mend the run. NOTES.md says that an ingest "replaces whatever is in its run's folder", and
that a run's own input "mends its damaged chunks or manifest". Each try exits with 1 and
`"s/runs/a/chunks/.rsync-partial": the folder isn't empty`, though a slice's error says to ingest the
run again. It also stops at a chunk that's a link to another chunk, and at a plain file in place of
chunks/. Nothing is lost, and each error names the path.

### For the owner to decide
I saw each of these. Most follow from a rule in README.md or NOTES.md, but they could hurt a user.

1. **A prune can delete the last good run.** With a, b and c published and c's folder deleted by
   hand, `prune --keep 1` removed a and b with no warning, and left nothing to slice. Should it
   check the runs that it keeps?
2. **One stuck run stops every later prune from freeing space.** While a prune waited for an unread
   slice of a, the next prune waited too, and left b alone. Likewise, when deleting a's files was
   denied (by an injected error), the next prune took b off the list and failed at a again, and b's
   files stayed. Once the disk is full, a prune fails as well. Should it go on to the other runs?
3. **An ingest destroys a published run that was moved into its folder.** After the first line of
   bug 1, `remove x` refuses, but ingesting a run named x succeeds, and a's values are gone. Should
   it refuse too?
4. **An older catalog gives an old forecast as the latest, with no warning,** though the ledger
   knows better. `list --all` then calls the newer published runs `unpublished`, and `remove`
   deletes one for an operator who believes it. Should those commands say to run `recover`?
5. **Losing both records frees published names.** With both missing, `recover` printed `recovered 0
   published runs`, and c then took other input and served its values. With an older catalog and a
   damaged ledger, `recover` succeeded without mentioning the damage, and c took other input again.
6. **After a killed remove, publishing a listed run can change the latest.** Publish a, and then its
   correction b with the same issue time. Kill `remove a` between saving the ledger and the catalog.
   `list` still shows both, with b the latest, but `publish a` now makes a the latest. NOTES.md says
   both that this brings a back, and that publishing a listed run doesn't change the latest.
7. **After a killed publish, a damaged run can become the latest.** Kill `publish b` between the
   ledger and the catalog, and delete a chunk of b. `publish b` refuses, but `publish a` lists b as
   the latest, and its slices fail.
8. **`--lon 180:-180` and `--lon 360:0` give one meridian,** with no warning. A forecaster who's used
   to writing the other ranges in either order may mean the whole globe.
9. **Damage while a slice prints leaves a CSV that looks whole.** Only the error and the exit code
   of 1 show that half of its rows were missing.

## 2027-01-06, at d3eda01

The code is as it was for the review above, so I looked where that didn't. I found one more small
bug, which loses no data. No slice gave a wrong answer.

### What I tried, on the built program
- Three earlier versions: from before the ledger (1f60f7a), removals (9f99773) and margins (8832b98).
  Today's program finished their killed ingests with the same files as its own. It read the first
  two's stores, and those two refused a store after a removal. 300 boxes gave the same bytes in the
  first and the last as they do today, with no margin or a margin of 0.
- 2,000,000 floats, with every exponent. Each read back from the CSV as NOTES.md says, and the grid
  format kept every bit.
- One header spelled in other ways: with a byte-order mark, CRLF, sorted keys, exponents, escapes, -0
  or a time zone. Each counted as the published run's own input.
- Catalogs that I made up with 100,000 removals, and with 20,000 runs. The slowest command took 6 s.
- A read-only store, unreadable folders, and a hard-linked backup.
- SIGTERM, SIGINT and SIGHUP, closed and non-blocking output, and limits on open files and file size.
- About 30 ways to write the store's path, odd stray files, huge tiles and hours, and mistyped options.

I didn't try a real power loss, a network disk or a second user. For permissions I ran as the files'
owner, without root's power to ignore them.

### Bugs
**1. If the store's path ends in `/.`, nothing can be published, removed, pruned or recovered.** A
script makes such a path from `"$PWD/$dir"` when `dir` is `.`.

    mkdir s
    gridstore s/. ingest a.grid
    gridstore s/. publish a

It should print `published a`. The path names the same folder as `s`, and `ingest`, `list`, `slice` and
`prune --dry-run` all accept it. Instead it exits with 1 and an error that doesn't say which path is
meant:

    gridstore: "(an invalid path, such as one with a name that's empty, . or .., or contains a slash)": the path or the operation is invalid

So do `remove`, `prune` and `recover`. Every command works with `.`, `./`, `s/./` and `s/..`.

### For the owner to decide
I saw each of these, and none is in the list above.

1. **A mistyped year makes a prune delete the real forecasts.** With a run dated 2072 and three
   dated 2027, `prune --keep 1` removed all three, though two were published after it. Should a
   publish or a prune warn of a date in the future?
2. **`remove` deletes files in a folder that was never a store.** `proj` held only
   runs/exp1/results.txt. `gridstore proj list --all` printed `exp1 unpublished`, and `remove exp1`
   deleted it. Should a removal refuse a folder that has nothing of a store's in it?
3. **A run that's published by a version from before the ledger is unprotected, even in a store that
   has one.** Today's program published a, and 1f60f7a then published b without complaint. I removed
   only the catalog. `recover` printed `recovered 1 published runs`, and b then took other input.
   README.md says to upgrade every copy before the first removal. Should it say to do that before
   running `recover` for the upgrade?
4. **A slice in the grid format can take the whole run's name for good.** Ingesting one into a store
   where its run was still unpublished replaced the run with that part, with no warning. Once that
   was published, the whole run was refused. Should an ingest say when it replaces other input?
5. **Nothing records a forgotten `--tile` once the manifest is gone.** A run ingested with `--tile 100`
   lost its manifest. A slice said to ingest it again, and that was refused as "from other input or
   with another --tile", so the operator has to guess. Should the ledger keep the size?
6. **Any lock on the store's folder holds up a publish.** `flock s gridstore s publish b`, as a cron
   job might be written, waited until I stopped it. It does say why after 10 s. A shared lock, which
   needs only read access, holds it up too. Should README.md warn of this?
7. **A prune of a backlog fails under a low limit on open files.** With 300 runs and a hard limit of
   256, `prune --keep 8` removed nothing, and said to raise the limit. A soft limit did no harm.
   Should it take fewer runs at once?
