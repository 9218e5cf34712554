# Flight Paths in Bundles

`flights` is a command for researchers who track migratory birds. It keeps the positions that the birds'
tags report in a folder, which is called a *store*. It then answers both who crossed an area, such as a
wetland, and where each of those birds came from and went next.

A bird is taken to fly straight from each position to the next, so a crossing is found even if no position
lies inside the area. The time between two positions is a *silence*. If a silence is too long, the two
aren't joined: one *journey* ends, and another begins.

**Choose that limit before you make a store.** It's the option `--max-silence`, and is 6 hours by default.
Make it longer than the tags' nightly sleep, since it can't be changed later, and a silence over the limit
splits one stopover into two.

## A first example

Build the command with `stet build -o tmp/flights`. Then make a store, add four positions of a stork, and
ask about a marsh. An area is a box, which is given as WEST,SOUTH,EAST,NORTH in degrees.

```console
$ cd tmp
$ ./flights init birds --max-silence 6h
$ ./flights add birds <<END
bird,time,lat,lon
stork,2026-04-01T06:00:00Z,36.5,-6.5
stork,2026-04-01T11:00:00Z,38.9,-6.1
stork,2026-04-03T09:00:00Z,43.2,-1.5
stork,2026-04-01T08:00:00Z,37.5,-6.3
END
added 4 positions, skipped 0 repeats
$ ./flights crossings birds --area -6.6,36.8,-6.2,37.1
crossing,bird,entered,left,positions_inside
1,stork,2026-04-01T06:36:00Z,2026-04-01T07:12:00Z,0
$ ./flights journeys birds --area -6.6,36.8,-6.2,37.1
crossing,bird,phase,time,lat,lon
1,stork,before,2026-04-01T06:00:00Z,36.5,-6.5
1,stork,after,2026-04-01T08:00:00Z,37.5,-6.3
1,stork,after,2026-04-01T11:00:00Z,38.9,-6.1
$ ./flights track birds stork --since 2026-04-01T10:00:00Z
bird,journey,time,lat,lon
stork,1,2026-04-01T11:00:00Z,38.9,-6.1
stork,2,2026-04-03T09:00:00Z,43.2,-1.5
```

The stork crossed the marsh between its first two positions. Its journey ends at 11:00, since its tag was
then silent for two days, and `track` shows what came later.

## Batches

Positions arrive in *batches*. A batch is CSV with a header, from a file or from standard input. It needs
these four columns, in any order, and any others are ignored.

| Column | What it holds |
|-|-|
| `bird` | The bird's name. |
| `time` | A time with its offset from UTC, such as `2026-04-01T08:00:00+02:00`. Answers give times in UTC. |
| `lat` | The latitude, from -90 to 90. |
| `lon` | The longitude, from -180 to 180. |

All of a batch takes effect, or none of it does. Rows may be late, unsorted or repeated, so if in doubt,
send a batch again. The whole batch is refused if a row is malformed, or would put a bird in two places at
one time.

A batch that isn't empty has to end with a line break, LF or CRLF. Otherwise it may have been cut short,
so all of it is refused. A cut that falls just after a row's line break can't be told from a shorter
file, so those rows are added. Either way, send the whole file again.

## Commands

| Command | What it does |
|-|-|
| `init STORE` | Makes an empty store. It takes `--max-silence`, and `--leaf-size` for the most positions in a page. |
| `add STORE [FILE]` | Adds a batch's positions. |
| `withdraw STORE [FILE]` | Takes a batch's positions out of use. Queries then answer as if they had never been added, and `add` skips them. |
| `restore STORE [FILE]` | Puts a batch's withdrawn positions back in use. |
| `withdrawn STORE [BIRD]` | Lists the withdrawn positions. |
| `birds STORE` | Lists the birds, with their first and last times. |
| `track STORE BIRD` | Prints a bird's positions, and numbers its journeys. |
| `crossings STORE --area WEST,SOUTH,EAST,NORTH` | Lists each unbroken stay in the area, which may span the antimeridian. |
| `journeys STORE --area WEST,SOUTH,EAST,NORTH` | Prints the journey around each crossing. `--before 2h` and `--after 48h` shorten it. |
| `check STORE` | Reads the whole store, and reports any damage. |

`track`, `crossings` and `journeys` take `--since` and `--until`, and the last two take `--max-absence`.

The exit code is 1 for a refused batch or an unknown bird, 2 for a wrong command line, 3 for a file error
or a replaced store, and 4 for a damaged store. It's 101 if a command saved its batch but couldn't print
that it had. Giving an option twice is a wrong command line, even with the same value.

## Other jobs

### Counting a stopover once

A stork that flies out of a marsh to feed makes a new crossing each time that it returns. With
`--max-absence`, its stays count as one crossing if it's back within that time. A silence longer than the
store's `--max-silence` still ends a crossing, in the area or on a trip.

```console
$ ./flights init marsh
$ ./flights add marsh <<END
bird,time,lat,lon
stork,2026-04-01T00:00:00Z,36.5,-7.5
stork,2026-04-01T02:00:00Z,36.5,-6.5
stork,2026-04-01T04:00:00Z,36.5,-5.5
stork,2026-04-01T06:00:00Z,36.5,-6.5
stork,2026-04-01T08:00:00Z,36.5,-5.5
END
added 5 positions, skipped 0 repeats
$ ./flights crossings marsh --area -7,36,-6,37
crossing,bird,entered,left,positions_inside
1,stork,2026-04-01T01:00:00Z,2026-04-01T03:00:00Z,1
2,stork,2026-04-01T05:00:00Z,2026-04-01T07:00:00Z,1
$ ./flights crossings marsh --area -7,36,-6,37 --max-absence 2h
crossing,bird,entered,left,positions_inside
1,stork,2026-04-01T01:00:00Z,2026-04-01T07:00:00Z,2
```

With that option, `journeys` gives the position at 04:00 the phase `away`.

### Correcting a wild fix

If a tag reports a wrong position, withdraw it and add the right one. The wrong one stays out, even if it's
sent again.

```console
$ ./flights add birds <<END
bird,time,lat,lon
stork,2026-04-01T07:00:00Z,0,0
END
added 1 position, skipped 0 repeats
$ ./flights track birds stork --since 2026-04-01T07:00:00Z --until 2026-04-01T07:00:00Z | ./flights withdraw birds
withdrew 1 position, skipped 0 repeats
$ ./flights add birds <<END
bird,time,lat,lon
stork,2026-04-01T07:00:00Z,0,0
stork,2026-04-01T07:00:00Z,37,-6.4
END
added 1 position, skipped 0 repeats and 1 withdrawn
$ ./flights withdrawn birds
bird,time,lat,lon
stork,2026-04-01T07:00:00Z,0,0
```

`restore` takes rows of that list. It would refuse this one until the correction is withdrawn, since the
stork can't be in two places at one time.

### Backing up

The commands for backing up and restoring need GNU tools and `flock`.

This one waits for a running batch, and copies the store `birds` to a new folder, even if `birds` is a link.
If `backup` exists, it fails and changes nothing. If it fails later, as on a full disk, remove the partial copy.

```sh
(to="$PWD/backup" && cd ./birds && mkdir -m 700 "$to" && flock -s . cp -RLp . "$to" && sync -f "$to")
```

### Restoring a backup

This copies `backup`, waits for a running batch, and then puts the copy in the store's place. The store is
set aside as `birds.old`. If `birds` is a link, that all happens where it leads, and the link stays.

```sh
(store=$(realpath -e birds) && test -f backup/pages && test ! -e "$store.old" &&
  mkdir -m 700 "$store.new" && cp -RLp backup/. "$store.new" && sync -f "$store.new" &&
  flock -s "$store" mv -T "$store" "$store.old" && mv -T "$store.new" "$store" && sync -f "$store")
```

It changes nothing if the `.old` or the `.new` folder exists. If the store is gone altogether, first make an
empty folder in its place.

Moving or replacing a store's folder, or pointing its link elsewhere, harms neither store. A batch that had
opened the old one, or was waiting for it, exits with 3 and says that the store was replaced. The old store
has all of that batch or none, so send it again. There's one limit: a change in the last instant before a
batch is acknowledged can't be noticed, and that batch is then only in the store that was set aside.

## What's proved

Stet's prover has checked the following rules for every input. Each proof is about one operation, and the
parts of the store that it reads and writes. None is about a whole store over its life.

- **Each position is kept once, in time order.** When `add` succeeds, each row was found to be withdrawn,
  was already stored, or has been saved. Each part of a track that it changes stays in order, with no
  repeats, loses nothing, and gains only the batch's rows. Looking up the bird is only tested, and that the
  part is the right one is checked on every `add`.
- **Only the named positions are withdrawn.** `withdraw` takes just the batch's positions from a track, and
  hands exactly those to the withdrawn list. `restore` puts back exactly the rows that it finds on that
  list, and `add` skips any that it finds there. The list itself is only tested, as are keeping a withdrawn
  position out of every answer and refusing to restore an unknown one.
- **A batch is saved before it's acknowledged,** and a refused one isn't saved. What a batch will overwrite
  is first copied to a *journal*, which is removed only once the changes, or their undoing, are synced to
  disk. Before reading a store, a command locks it and looks for a journal. That this order of steps
  survives a crash is only tested. So are that the save leaves out no change, that another version's
  journal is recognized, and that the lock is held to the end.
- **A command keeps to one store.** It opens at most one folder, and reads and writes the store only through
  that. A batch is acknowledged only after a check that the store hasn't been replaced. That this check
  notices a replacement is only tested.
- **A search is exact for each flight between two positions.** It finds just the part that's inside the area
  and the period, on either side of the antimeridian, and rounds its times up to a microsecond. If the
  store's index is complete and up to date, it skips no such flight. Keeping the index so is only tested,
  as are taking each flight once and in order, and passing on every stay.
- **A stopover is counted once.** Each stay that's found is in exactly one crossing. Two of a bird's stays
  in a row are combined exactly when the absence is within `--max-absence`, and no silence over the limit
  was found between them. That no silence is found by mistake is only tested, as are the crossings' times,
  counts and order.
- **Nothing is joined across too long a silence.** No crossing spans one, judged by the positions that the
  command read, and nor does a journey. `track` begins a new journey at exactly those silences. Which
  positions `track` and `journeys` select, and their phases, are only tested. That a trip between two stays
  is followed from its start is checked each time.

## What's only tested

Beside what's named above, it's only tested that a valid command succeeds, that batches and options are
read correctly, and that answers are printed correctly. The same goes for saved data reading back as it was
written, and for nothing else overwriting or freeing it while it's in use.

The tests compare whole answers with a slow, plain model on generated batches. They cut input files at
every byte, damage and replace stores, run commands at the same time, and interrupt batches with real
kills and with simulated power cuts and disk failures. They also run this page's examples, and its commands
for backing up and restoring, as they're printed.

Damage is checked for as the program runs. A command checks the checksum of each page that it reads, and
the order of the positions. Only `check` finds damage in pages that a command doesn't read, compares the
indexes with every track, or finds a position that's both in use and withdrawn. [NOTES.md](NOTES.md) says
what the checksums can't notice, and has the finer rules.

## Working on the code

Run the proofs with `stet prove --thorough`, and the tests with `stet test --thorough --scripts`. Each
module in src/ has any tests of its own beside it. Tests of whole commands are in src/scenes/, with a file
for each subject, and the scripts in test/ try the built program.

The names in parentheses here are modules. The program reads its command line (`main`), carries out any
batch (`batch`, `transaction`), and words its answer (`report`).

A store is one file of 4 KiB pages (`pager`), with a record of each page's latest checksum (`ledger`). Each
command reads that record, which takes one page in 640. Before that, it opens the store's folder (`home`)
and waits for a lock on it (`turn`).

A *leaf* is a page that bundles up to 212 consecutive positions of one bird. It links to its neighbors in
time, to form the bird's *chain* (`leaf`, `chain`, `flight_store`). One index finds leaves by area and time
(`spatial`), and another by bird and time (`directory`). A search tries each flight in the leaves that it
reaches (`search`, `clip`, `crossing`), and a journey follows the links (`walk`). A withdrawn position
leaves its chain (`withdrawal`) for a tree of its own (`withdrawn`).

On one machine, ten million positions of 1,000 birds took 3 s and 250 MB of memory to add, and 208 MB on
disk. After that, a small search, a late position or a whole track took 2 to 5 ms. Withdrawing or restoring
8.7 million positions took 4 s and 1 GB. Absences of months make a search slower: combining 350 birds'
spring and autumn visits took 96 ms in place of 13.
