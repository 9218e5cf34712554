# Flight Paths in Bundles

A storage engine for the tracks of migratory birds, and the `flights` command that drives it. It
answers both who crossed an area and where each of those birds came from and went next.

## Running it

Build it with `stet build -o tmp/flights`, and then:

```console
$ cd tmp
$ ./flights init birds --max-silence 6h
$ ./flights add birds <<END
bird,time,lat,lon
stork,2026-04-01T06:00:00Z,36.5,-6.5
stork,2026-04-01T11:00:00Z,38.9,-6.1
stork,2026-04-03T09:00:00Z,43.2,-1.5
stork,2026-04-01T08:00:00Z,37.5,-6.3
END
added 4 positions, skipped 0 repeats
$ ./flights crossings birds --area -6.6,36.8,-6.2,37.1
crossing,bird,entered,left,positions_inside
1,stork,2026-04-01T06:36:00Z,2026-04-01T07:12:00Z,0
$ ./flights journeys birds --area -6.6,36.8,-6.2,37.1
crossing,bird,phase,time,lat,lon
1,stork,before,2026-04-01T06:00:00Z,36.5,-6.5
1,stork,after,2026-04-01T08:00:00Z,37.5,-6.3
1,stork,after,2026-04-01T11:00:00Z,38.9,-6.1
$ ./flights track birds stork --since 2026-04-01T10:00:00Z
bird,journey,time,lat,lon
stork,1,2026-04-01T11:00:00Z,38.9,-6.1
stork,2,2026-04-03T09:00:00Z,43.2,-1.5
```

| Command | What it does |
|-|-|
| `init STORE` | Makes an empty store in a folder. It takes `--max-silence` and `--leaf-size`. |
| `add STORE [FILE]` | Adds all of a CSV batch or none. Rows may be late, unsorted or repeated, so if in doubt, send a batch again. |
| `birds STORE` | Lists the birds, with their first and last times. |
| `track STORE BIRD` | Prints a bird's positions. A new journey begins after each long silence. |
| `crossings STORE --area WEST,SOUTH,EAST,NORTH` | Lists each unbroken stay in the area, which may span the antimeridian. |
| `journeys STORE --area WEST,SOUTH,EAST,NORTH` | Prints the journey around each crossing. `--before 2h` and `--after 48h` shorten it. |
| `check STORE` | Reads every page, and checks the chains and the trees against each other. |

`track`, `crossings` and `journeys` take `--since` and `--until`. The exit code is 1 for a refused
batch or an unknown bird, 2 for a wrong command line, 3 for a file error and 4 for a damaged store.

## How it works

A store is one file of checksummed 4 KiB pages, with an undo journal beside it during a commit
(`pager`). A ledger that starts in the header has each page's latest checksum, so that an out-of-date
page is noticed (`ledger`). Each command reads the ledger, which takes one page in 640.

Each leaf page bundles up to 212 consecutive positions of one bird, and links to its
neighbors in time (`leaf`, `flight_store`). An R-tree indexes the leaves' bounds in space and time
(`spatial`), and a B+ tree finds the leaf for a bird and a time (`directory`). A search clips each
segment of the leaves that it reaches (`search`, `clip`), and a journey follows the links (`walk`).

On one machine, ten million positions of 1,000 birds took 3.5 s and 250 MB of memory to add, and
208 MB on disk. After that, a small search, a late position or a whole track took 2 to 5 ms.

## What's proved

- Merging positions into a leaf leaves each exactly once and in time order, and is refused only for
  two places at one time. Splitting a leaf keeps the same positions in the same order. Choosing the
  leaf and linking the chain are only tested.
- For one segment, a search finds exactly the points that are inside the area and the period, with no
  rounding, on either side of the antimeridian. The bounds that are computed for a leaf or a node never
  hide such a point. Keeping the tree up to date, searching it, and turning those points into crossings
  with times are only tested.
- A segment joins two positions exactly when the silence between them is within the limit that it's
  given. That tracks and journeys break at the same silences is only tested.
- A commit writes no page until it has saved its journal, and removes the journal only after a
  successful sync. What the journal holds, and recovering from it, are only tested.

## What's only tested or checked

- Chains, both trees and crossings are compared with plain models, on generated input.
- A batch is all there or not there at all after simulated kills, power cuts and disk failures, and
  after real kills. Commands that run at once act as if they took turns.
- Reading CSV, printing answers, and how few pages a query reads are tested by examples.
- Each page's checksum, and the time order within and between leaves, are checked as they're read.
