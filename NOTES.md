# Notes

## Rules that must always hold
1. Each bird's chain holds every position that's in use exactly once, in time order, however late or
   often I sent it.
2. After a kill, a power cut or a full disk, my batch is all there or not there at all, and a batch
   that was acknowledged is never lost. That goes for `add`, `withdraw` and `restore`.
3. A search finds every crossing, even when no recorded position lies inside the area, and reports
   none that didn't happen.
4. Positions separated by too long a silence are never joined. No crossing or journey spans such a
   silence, however long `--max-absence` is.
5. A damaged page is reported, and never used for an answer. That includes one that's out of date.
6. Wherever a valid file is cut short, `add` stores no position that the whole file doesn't have, and
   the whole file is accepted afterwards.
7. A refused batch changes nothing in the store.
8. `birds`, `track`, `crossings` and `journeys` answer exactly as would a new store, with the same
   settings, given only the positions in use.
9. Every position ever added is either in use or withdrawn, exactly once, and only `restore` brings a
   withdrawn one back.
10. Each crossing found without `--max-absence` is part of exactly one crossing found with it, of the
    same bird. No position outside the area is counted or marked as inside.
11. Each command reads and writes just one store, whatever happens to its path meanwhile. After any
    kill, each store is sound and has every batch that was acknowledged for it.

## Other rules
These are the ones that neither SPEC.md nor README.md gives.

### Reading a batch
- Columns other than `bird`, `time`, `lat` and `lon` may share a name, but a header that has one of those
  four twice is refused.
- Spaces around an unquoted cell or heading are dropped, and so are those just inside its quotes. A
  space outside the quotes, as in `1, "stork"`, refuses the batch with that line's number.
- A last line with no line break is reported by its number, whatever else is wrong with it, or with a row
  that runs on into it. A malformed row that ended earlier is reported first. A file that's cut just after
  a line break inside a quoted cell is refused for its unclosed quote. Input of no bytes is an empty
  batch, but a byte-order mark alone is an unfinished line.
- A bird's name is any printable text, and is compared byte for byte.
- Coordinates are rounded to seven decimal places, and times are cut to a microsecond, before they're
  compared with what's stored. A leap second counts as the second after it.

### Adding, withdrawing and restoring
- A row that's already as the command would leave it is a repeat. For `withdraw` and `restore`, one that's
  neither in use nor withdrawn refuses the batch with "no such position", even if its bird is somewhere
  else at that time.
- One time may have many withdrawn positions, and nothing deletes them. A row of `add` that matches one
  conflicts with nothing, and counts as withdrawn each time that it's in the batch. That count has commas
  like the others, as in 1,000.
- A bird with no position in use is left out of `birds` and of `check`'s count, and is unknown to
  `track`. `withdrawn` knows every bird that was ever added, and lists by name, and then by rising time,
  latitude and longitude.

### Flights and areas
- Between two positions, a bird flies at a steady speed along a straight line in latitude and
  longitude, the short way round the globe. Between exactly opposite longitudes, it goes the way that
  doesn't cross the antimeridian. The line isn't a great circle, which matters for very long segments and
  near the poles.
- A silence of exactly the store's limit is still joined, even if a withdrawal made it. A position with a
  longer one on both sides still counts as a crossing, of no duration.
- An area is a box, edges included. There are no polygons.
- A search takes longitudes 180 and -180 for one place, but a batch's row with one doesn't match a
  position with the other.

### Crossings and journeys
- Stays are first cut off at `--since` and `--until`, which are both included, and their times are rounded
  up to a microsecond. They're then combined into crossings, which are ordered by when they began and then
  by the bird's name.
- An absence runs from one stay's `left` to that bird's next `entered`, as they're printed, and may be
  exactly `--max-absence`. So `0s` combines two stays whose times round to the same microsecond. The limit
  can't be negative. A combined crossing has its first stay's `entered`, its last one's `left`, and the sum
  of their `positions_inside`.
- The numbers of crossings and journeys count from 1 in each answer. They aren't lasting ids.
- However short `--before` and `--after` are, a journey has both ends of each segment that crosses the
  area, and all of each trip between its stays. They count from the whole crossing's `entered` and `left`.
  The phase `inside` marks only the positions of that crossing's stays, and `away` those of its trips.

### Taking turns
- Queries run side by side and never write. A batch waits for them, and they wait for it. That includes a
  query whose output isn't being read, as under `less`. So a script that runs a batch before it has read a
  long answer waits forever.
- Queries come first. Of the batches that are waiting, only one holds new queries back: for up to 10
  seconds, and if the queries that were running outlast that, for up to 2 more once they've ended. After
  that it waits for a moment when no query is running, so slow queries that keep overlapping can put a
  batch off for good. When it has finished or been killed, another takes its place. Batches aren't served
  in the order that they came.
- A batch that's suspended, as by Ctrl-Z, while it's holding queries back, holds them and other batches
  back until it's resumed or killed.

### A store's files
- `init` never replaces a store, and neither of a store's settings can be changed.
- A batch is held in memory until it's committed, and each bird takes at least one page.
- A store's file never shrinks, but emptied pages are used again, so withdrawing and restoring the same
  rows over and over doesn't keep growing it.
- `pages` may be a link only if it leads straight to a file in the store's folder, by a relative path.
- The journal has copies of pages, but gets a new file's permissions, by the umask, and not those of
  `pages`. A kill leaves it there. To keep a store private, restrict its folder.

### Copying and replacing a store
- A store may not be copied while a batch runs, and a copy mustn't be used until it's complete. A copy
  that's made during a batch may be damaged, or may keep that commit's journal. If it's refreshed before
  another commit, it looks just like a store that was killed, and silently lacks that one batch.
- A journal that was made for another version of the pages, as after copying a backup over a store,
  stops every command with exit code 4 and changes nothing. Removing it makes those pages usable.
- A batch opens its store once it has read all of its input, and before it waits for its turn. If STORE
  then comes to name another folder, other pages or nothing, the store counts as replaced, even for a
  batch of repeats. A store that's moved and linked back doesn't. A query answers from the store that it
  opened, or exits with 3 if that was removed before its turn.

### Damage
- A query that meets a damaged page stops there, so the rows that it has printed may be incomplete.
  Nothing repairs a damaged store.
- A page is out of date if it isn't the version that the header's ledger lists. If the header goes back
  along with every page that a command reads, as in a restored backup, the answer is that older store's.
- `check` reports a position that's both in use and withdrawn as damage. Its leaves are those of the
  chains, and its pages are all of the file's, including free ones and those of withdrawn positions.

### Earlier builds
- A store from before the ledger still works, and each page joins the ledger when it's next written.
  Until then, only `check` can be relied on to find it out of date, and only if another page disagrees
  with it.
- A journal that an earlier build left is rolled back without checking that it was made for these pages.
- Earlier builds can't read a store that this one has written to.
