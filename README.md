# Flight Paths in Bundles

A storage engine for the tracks of migratory birds, and the `flights` command that drives it. It
answers both who crossed an area and where each of those birds came from and went next.

## Running it

Build it with `stet build -o tmp/flights`, and then:

```console
$ cd tmp
$ ./flights init birds --max-silence 6h
$ ./flights add birds <<END
bird,time,lat,lon
stork,2026-04-01T06:00:00Z,36.5,-6.5
stork,2026-04-01T11:00:00Z,38.9,-6.1
stork,2026-04-03T09:00:00Z,43.2,-1.5
stork,2026-04-01T08:00:00Z,37.5,-6.3
END
added 4 positions, skipped 0 repeats
$ ./flights crossings birds --area -6.6,36.8,-6.2,37.1
crossing,bird,entered,left,positions_inside
1,stork,2026-04-01T06:36:00Z,2026-04-01T07:12:00Z,0
$ ./flights journeys birds --area -6.6,36.8,-6.2,37.1
crossing,bird,phase,time,lat,lon
1,stork,before,2026-04-01T06:00:00Z,36.5,-6.5
1,stork,after,2026-04-01T08:00:00Z,37.5,-6.3
1,stork,after,2026-04-01T11:00:00Z,38.9,-6.1
$ ./flights track birds stork --since 2026-04-01T10:00:00Z
bird,journey,time,lat,lon
stork,1,2026-04-01T11:00:00Z,38.9,-6.1
stork,2,2026-04-03T09:00:00Z,43.2,-1.5
```

| Command | What it does |
|-|-|
| `init STORE` | Makes an empty store in a folder. It takes `--max-silence` and `--leaf-size`. |
| `add STORE [FILE]` | Adds all of a CSV batch or none. Rows may be late, unsorted or repeated, so if in doubt, send a batch again. |
| `withdraw STORE [FILE]` | Takes all of a batch's positions out of use, or none. Queries then answer as if they had never been added, and `add` skips them. |
| `restore STORE [FILE]` | Puts all of a batch's withdrawn positions back in use, or none. |
| `withdrawn STORE [BIRD]` | Lists the withdrawn positions. |
| `birds STORE` | Lists the birds, with their first and last times. |
| `track STORE BIRD` | Prints a bird's positions. A new journey begins after each long silence. |
| `crossings STORE --area WEST,SOUTH,EAST,NORTH` | Lists each unbroken stay in the area, which may span the antimeridian. |
| `journeys STORE --area WEST,SOUTH,EAST,NORTH` | Prints the journey around each crossing. `--before 2h` and `--after 48h` shorten it. |
| `check STORE` | Reads every page, and checks the chains and the trees against each other. |

`track`, `crossings` and `journeys` take `--since` and `--until`, and the last two take `--max-absence`.
The exit code is 1 for a refused batch or an unknown bird, 2 for a wrong command line, 3 for a file error
or a replaced store, and 4 for a damaged store. It's 101 if a command saved its batch but couldn't print
that it had. Giving an option twice is a wrong command line, even with the same value.

A batch that isn't empty has to end with a line break, LF or CRLF. Otherwise it may have been cut short,
so all of it is refused. A cut that falls just after a row's line break can't be told from a shorter
file, so those rows are added. Either way, send the whole file again.

### Backing up

This waits for a running batch, and copies the store `birds` to a new folder, even if `birds` is a link. If
`backup` exists, it fails and changes nothing. If it fails later, as on a full disk, remove the partial copy.

```sh
(to="$PWD/backup" && cd ./birds && mkdir -m 700 "$to" && flock -s . cp -RLp . "$to" && sync -f "$to")
```

### Restoring a backup

This copies `backup`, waits for a running batch, and then puts the copy in the store's place. The store is
set aside as `birds.old`. If `birds` is a link, that all happens where it leads, and the link stays.

```sh
(store=$(realpath -e birds) && test -f backup/pages && test ! -e "$store.old" &&
  mkdir -m 700 "$store.new" && cp -RLp backup/. "$store.new" && sync -f "$store.new" &&
  flock -s "$store" mv -T "$store" "$store.old" && mv -T "$store.new" "$store" && sync -f "$store")
```

It changes nothing if the `.old` or the `.new` folder exists. If the store is gone altogether, first make an
empty folder in its place.

Moving or replacing a store's folder, or pointing its link elsewhere, harms neither store. A batch that had
opened the old one, or was waiting for it, exits with 3 and says that the store was replaced. The old store
has all of that batch or none, so send it again. There's one limit: a change in the last instant before a
batch is acknowledged can't be noticed, and that batch is then only in the store that was set aside.

### Correcting a wild fix

Withdraw the wild fix, and add the right one. The wild one stays out, even if it's sent again.

```console
$ ./flights add birds <<END
bird,time,lat,lon
stork,2026-04-01T07:00:00Z,0,0
END
added 1 position, skipped 0 repeats
$ ./flights track birds stork --since 2026-04-01T07:00:00Z --until 2026-04-01T07:00:00Z | ./flights withdraw birds
withdrew 1 position, skipped 0 repeats
$ ./flights add birds <<END
bird,time,lat,lon
stork,2026-04-01T07:00:00Z,0,0
stork,2026-04-01T07:00:00Z,37,-6.4
END
added 1 position, skipped 0 repeats and 1 withdrawn
$ ./flights crossings birds --area -6.6,36.8,-6.2,37.1
crossing,bird,entered,left,positions_inside
1,stork,2026-04-01T06:36:00Z,2026-04-01T07:12:00Z,1
$ ./flights withdrawn birds
bird,time,lat,lon
stork,2026-04-01T07:00:00Z,0,0
```

`restore` takes rows of that list. It would refuse this one until the correction is withdrawn, since the
stork can't be in two places at one time.

### Counting a stopover once

A stork that flies out of a marsh to feed makes a new crossing each time that it returns. With
`--max-absence`, its stays count as one crossing if it's back within that time.

```console
$ ./flights init marsh
$ ./flights add marsh <<END
bird,time,lat,lon
stork,2026-04-01T00:00:00Z,36.5,-7.5
stork,2026-04-01T02:00:00Z,36.5,-6.5
stork,2026-04-01T04:00:00Z,36.5,-5.5
stork,2026-04-01T06:00:00Z,36.5,-6.5
stork,2026-04-01T08:00:00Z,36.5,-5.5
END
added 5 positions, skipped 0 repeats
$ ./flights crossings marsh --area -7,36,-6,37
crossing,bird,entered,left,positions_inside
1,stork,2026-04-01T01:00:00Z,2026-04-01T03:00:00Z,1
2,stork,2026-04-01T05:00:00Z,2026-04-01T07:00:00Z,1
$ ./flights crossings marsh --area -7,36,-6,37 --max-absence 2h
crossing,bird,entered,left,positions_inside
1,stork,2026-04-01T01:00:00Z,2026-04-01T07:00:00Z,2
$ ./flights journeys marsh --area -7,36,-6,37 --max-absence 2h
crossing,bird,phase,time,lat,lon
1,stork,before,2026-04-01T00:00:00Z,36.5,-7.5
1,stork,inside,2026-04-01T02:00:00Z,36.5,-6.5
1,stork,away,2026-04-01T04:00:00Z,36.5,-5.5
1,stork,inside,2026-04-01T06:00:00Z,36.5,-6.5
1,stork,after,2026-04-01T08:00:00Z,36.5,-5.5
```

A silence longer than the store's `--max-silence` still ends a crossing, in the area or on a trip.

## How it works

A store is one file of checksummed 4 KiB pages, with an undo journal beside it during a commit
(`pager`). A ledger that starts in the header has each page's latest checksum, so that an out-of-date
page is noticed (`ledger`). Each command reads the ledger, which takes one page in 640. A command opens
the store's folder once (`home`), and waits for a lock on it (`turn`).

Each leaf page bundles up to 212 consecutive positions of one bird, and links to its neighbors in
time (`leaf`, `chain`, `flight_store`). An R-tree indexes the leaves' bounds in space and time
(`spatial`), and a B+ tree finds the leaf for a bird and a time (`directory`). A search clips each
segment of the leaves that it reaches (`search`, `clip`), and a journey follows the links (`walk`).
To combine two stays, a search follows the links between them too, if the trip is long enough to hide a
silence (`crossing`).

A withdrawn position leaves its chain (`withdrawal`) for a B+ tree of its own, which no search or journey
reads (`withdrawn`). A page that's left empty goes on a free list, and is used again.

On one machine, ten million positions of 1,000 birds took 3 s and 250 MB of memory to add, and
208 MB on disk. After that, a small search, a late position or a whole track took 2 to 5 ms.
Among 8.7 million positions, withdrawing or restoring a million took 0.7 s if they were in long runs and
2.7 s if they were scattered, where adding them late took 0.5 s and 4 s. With those withdrawn, a small
search or a one-row batch took 2 to 4 ms. Withdrawing or restoring all 8.7 million took 4 s and 1 GB.
A search that found 84,000 stays in a store of that size took 0.3 s, or 0.4 s with `--max-absence 24h`.
Absences of months cost more: combining 350 birds' spring and autumn visits took 96 ms in place of 13.

## What's proved

Each proof is about one operation, and the pages that it reads and stores. None is about a whole store
over its life. It's only tested that a page reads back as it was stored, that nothing else overwrites or
frees it while it's in use, and that a valid command succeeds. The same goes for reading a batch or an
option, and for printing an answer.

**Each position once, in time order**
- When `add` succeeds, each position that it read was found among the withdrawn ones, was already in one
  of its bird's leaves, or has been saved in one. That leaf keeps its other positions, gains only the
  batch's, has each once and in order, and still ends before the next leaf begins. Merging rows with
  a leaf's positions is refused only if that would put the bird in two places at one time.
- A leaf that outgrows its page is cut into leaves with the same positions in the same order. They're
  all stored, and linked both ways in its place. The spatial tree changes no leaf's positions or its
  links in the chain.
- Finding a bird by its name, and a leaf in the directory, are only tested. That the leaf is the right
  one for the bird and the time is checked on every `add`.

**In use or withdrawn**
- When `withdraw` succeeds, each row that wasn't found among the withdrawn positions was in one of its
  bird's leaves. That leaf is saved without it, or if nothing is left, its neighbors are linked to each
  other. It loses only the batch's positions, and gains none.
- `withdraw` asks the withdrawn tree to keep exactly the positions that it takes from a chain.
- `restore` puts exactly the rows that it finds in that tree back in the chain, as `add` would, and asks
  the tree to remove them. No other batch asks it to remove anything.
- `add` skips each row that it finds in that tree.
- That the tree finds, keeps and removes the right positions is only tested. So is updating the directory
  and the spatial tree, which is needed to keep a withdrawn position out of every answer. So are the
  printed counts, and that `restore` refuses an unknown row.

**All of a batch or none**
- A batch to add, withdraw or restore has one commit, and is acknowledged only after that succeeds. A
  refused one isn't committed.
- A commit writes no page until it has saved a journal with the old contents of the pages that will
  change. It succeeds only once every change is written and synced, and the journal is then removed.
- No page is read until the lock is taken and a journal has been looked for. If there's one, it's first
  compared with the file's header. A reader then takes its pages and writes nothing, and a writer rolls
  it back. That removes the journal only after the file has the journal's size and pages, and has been
  synced.
- Only creating a store, opening it and committing can write to files.
- These proofs give the order of the steps. That this order survives a crash is only tested. So are that
  a commit is skipped only if nothing changed, that it includes the trees' new roots, that a saved journal
  reads back, that another version's journal is recognized, and that the lock is held to the end.

**One store for each command**
- A command opens a store at most once. Apart from opening its folder, reading a batch's input and
  checking for a replacement, it reaches files only through that open folder, and never by a path.
- A batch is only acknowledged once it has passed the check that STORE still names its store, and it
  writes no page after that. That this check notices a replacement is only tested.

**Every crossing, and no other**
- For one segment, a search finds exactly the points that are inside the area and the period, with no
  rounding, on either side of the antimeridian. Their times are then rounded up to a microsecond.
- The bounds that are computed for a leaf contain all of its segments, including the one to the next
  leaf. Those computed for a node of the spatial tree contain its children's.
- If a leaf is in that tree, and its bounds and those above it are up to date, a search reaches it
  whenever it has a flight through the area in the period. It tries every segment of each leaf that it
  reaches.
- Each part of a segment that's inside lengthens the bird's last stay, if it carries straight on from
  that stay's last segment. Otherwise it begins a new stay.
- That every leaf is in the tree, under bounds that are up to date, is only tested. So are taking each
  part of a bird's flight once and in time order, and passing on all of the stays, by bird and then by time.

**A stopover once**
- Each stay that a search returns is part of exactly one crossing, and a crossing's stays are all one
  bird's.
- Two of a bird's stays in a row are in one crossing exactly when `--max-absence` is given, the absence
  is at most that, and no silence longer than `--max-silence` was found between them.
- It's only tested that a silence isn't found where there's none. So are a combined crossing's times and
  count, the order of the crossings, and that no position outside the area is counted or marked as inside.

**No joining across a silence**
- No crossing that `crossings` or `journeys` finds spans too long a silence, combined or not. Any stretch
  of time that overlaps the crossing and is longer than the store's limit has one of that bird's positions
  within it, in a leaf that the command read. That the directory leads to the start of a trip is checked
  each time that one is followed.
- A segment joins two consecutive positions exactly when the silence between them is within the limit,
  and a search uses the store's own limit.
- `track` begins a new journey exactly when a position isn't within that limit of the one before.
- `journeys` never follows a position with one that's more than that limit later, in one journey.
- Which positions those two commands select, and their phases, are only tested.

## What's checked as it runs

- Each page that's read has to match its own checksum, and the ledger's if that has one. It's proved
  that decoding a page makes both checks, and that storing one updates the ledger. Saving the ledger and
  reading it back are only tested. NOTES.md says what a ledger can't notice.
- The time order within and between leaves is checked as they're read, and so is the journal's checksum.
- Only `check` finds damage in pages that a command doesn't read, or compares every link and bound
  with the chains, or finds a position that's both in use and withdrawn.
- A page is only used again if it's marked as free, and hasn't been given out since.

## What's tested

- Chains, the trees and the ledger are compared with plain models, on generated input. So is the whole
  output of `track`, `crossings` and `journeys`, with and without each of their options.
- Generated flights of a few microseconds, whose times are rounded, have just the right positions
  counted and marked as inside. A silence at each point of one trip keeps its stays apart.
- Generated mixes of `add`, `withdraw` and `restore` get a model's counts, refusals and withdrawn list,
  and leave a store that answers as a new one with just the positions in use does. Withdrawing and
  restoring the same rows stops growing a store after a few rounds, for five patterns of rows.
- Each kind of batch is all done or not at all after simulated kills, power cuts and disk failures, and
  after real kills that have to land in the middle of a commit. Commands that run at once act as if they
  took turns, and each writer gets its turn in a crowd of readers. Many writers that wait for an unread
  answer hold other readers back for 10 seconds in all.
- A store is moved, removed or relinked before each file operation of `init`, `add`, `withdraw` and
  `track`. One of the two stores is always untouched, and the other is sound unless it was removed.
- The commands for backing up and restoring are run as they're printed above, with links, with things in
  the way, and during a batch. A batch is also really killed after its store has been replaced.
- A journal from an interrupted commit, put beside any finished version of the pages, changes nothing.
- With each page of a small store put back in turn as it was before a batch, `check` reports damage, and
  a query either gives the right answer or stops.
- Generated CSV files are cut at every byte, and each cut is read as the file's first whole rows or
  refused. One file's cuts also go through `add`: a refusal leaves the pages as they were, and the whole
  file is accepted afterwards.
- A CSV row is read the same under generated layouts. Refusing bad rows, and how few pages a query
  reads once the store is open, are tested by examples.
