# Notes

## Open questions about the spec
- Which comes first when they clash: a batch getting its turn, or queries losing only about 10 seconds? The
  queries do. Batches that have outwaited a long query get 2 more seconds, and after that they wait for a
  moment when no query is running, which slow queries that keep overlapping can put off for good.

## Rules that must always hold
1. Each bird's chain holds every position that's in use exactly once, in time order, however late or
   often I sent it.
2. After a kill, a power cut or a full disk, my batch is all there or not there at all, and a batch
   that was acknowledged is never lost. That goes for `add`, `withdraw` and `restore`.
3. A search finds every crossing, even when no recorded position lies inside the area, and reports
   none that didn't happen.
4. Positions separated by too long a silence are never joined. No crossing or journey spans such a
   silence, however long `--max-absence` is. So a stopover counts twice if the tag falls silent during it.
5. A damaged page is reported, and never used for an answer. That includes one that's out of date.
6. Wherever a valid file is cut short, `add` stores no position that the whole file doesn't have, and
   the whole file is accepted afterwards.
7. A refused batch changes nothing in the store.
8. `birds`, `track`, `crossings` and `journeys` answer exactly as would a new store, with the same
   settings, given only the positions in use.
9. Every position ever added is either in use or withdrawn, exactly once, and only `restore` brings a
   withdrawn one back.
10. Each crossing found without `--max-absence` is part of exactly one crossing found with it, of the
    same bird. No position outside the area is counted or marked as inside.
11. Each command reads and writes just one store, whatever happens to its path meanwhile. After any
    kill, each store is sound and has every batch that was acknowledged for it.

## Other rules
- Each store has its own limit on a silence, which is set when it's made and is 6 hours by default. A
  silence of exactly the limit is still joined.
- An area is a box of latitudes and longitudes, edges included. There are no polygons.
- Between two positions, a bird flies at a steady speed along a straight line in latitude and
  longitude, the short way round the globe. That isn't a great circle, which matters for very long
  segments and near the poles.
- If a bird is reported in two places at one time, the whole batch is refused, since the engine can't
  tell which is right. That goes for `restore` too. To correct a position, withdraw it and add the
  right one. One time may have many withdrawn positions, and nothing deletes them.
- `withdraw` and `restore` read a batch as `add` does. A row that's already as the command would leave
  it is a repeat. One that's neither in use nor withdrawn refuses the batch with "no such position",
  even if its bird is somewhere else at that time.
- `add` skips a row that matches a withdrawn position, and counts it as withdrawn each time that it's in
  the batch. Such a row conflicts with nothing. That count has commas like the others, as in 1,000.
- A withdrawn position's neighbors are joined if they're within the limit on a silence.
- A bird with no position in use is left out of `birds` and of `check`'s count, and is unknown to
  `track`. `withdrawn` knows every bird that was ever added.
- `withdrawn` lists by name, and then by rising time, latitude and longitude.
- `check` reports a position that's both in use and withdrawn as damage. Its leaves are those of the
  chains, and its pages are all of the file's, including free ones and those of withdrawn positions.
- A store's file never shrinks, but emptied pages are used again, so withdrawing and restoring the same
  rows over and over doesn't keep growing it.
- A journey ends at a silence that's too long. The journey after a crossing stops there, and `track`
  shows what came later.
- Coordinates are rounded to seven decimal places, and times are cut to a microsecond, before they're
  compared with what's stored. A time needs its offset from UTC, and is printed in UTC. A leap second
  counts as the second after it.
- A batch's columns are found by name. Other columns are ignored, and may share a name, but a header
  that has `bird`, `time`, `lat` or `lon` twice is refused.
- Spaces around an unquoted cell or heading are dropped, and so are those just inside its quotes. A
  space outside the quotes, as in `1, "stork"`, refuses the batch with that line's number.
- A batch whose last line has no LF or CRLF is refused with that line's number, whatever else is wrong
  with that line, or with a row that runs on into it. A malformed row that ended earlier is reported
  first. Input of no bytes is an empty batch, but a byte-order mark alone is an unfinished line.
- A file that's cut just after a line break inside a quoted cell is refused for its unclosed quote.
- A bird's name is any printable text, and is compared byte for byte.
- Between exactly opposite longitudes, a bird goes the way that doesn't cross the antimeridian.
- A search takes longitudes 180 and -180 for one place, but a batch's row with one doesn't match a
  position with the other.
- A position with a long silence on both sides still counts as a crossing, of no duration.
- Crossings are cut off at `--since` and `--until`, which are both included. Their times are rounded up
  to a microsecond, and they're ordered by when they began and then by the bird's name.
- A crossing is one unbroken stay, unless `--max-absence` combines several. An absence runs from one
  stay's `left` to that bird's next `entered`, as they're printed, and may be exactly the limit. So `0s`
  combines two stays whose times round to the same microsecond. The limit can't be negative.
- `--since` and `--until` cut the stays before they're combined, and crossings are ordered and numbered
  afterwards. A combined one has its first stay's `entered`, its last one's `left`, and the sum of their
  `positions_inside`.
- The numbers of crossings and journeys count from 1 in each answer. They aren't lasting ids.
- However short `--before` and `--after` are, a journey has both ends of each segment that crosses the
  area, and all of each trip between its stays. They count from the whole crossing's `entered` and `left`.
  The phase `inside` marks only the positions of that crossing's stays, and `away` those of its trips.
- A batch is held in memory until it's committed, and each bird takes at least one page.
- Queries run side by side and never write. `add` waits for them, and they wait for it. Here and in the
  next two rules, `withdraw` and `restore` are like `add`.
- A query whose output isn't being read, as under `less`, holds up `add`. So a script that runs `add`
  before it has read a long answer waits forever.
- A store may not be copied while `add` runs, and README.md has a safe way. Such a copy may be damaged,
  or may keep that commit's journal. If it's refreshed before another commit, it looks just like a store
  that was killed, and silently lacks that one batch.
- Of the batches that are waiting, only one holds new queries back: for up to 10 seconds, and if the
  queries that were running outlast that, for up to 2 more once they've ended. When it has finished or been
  killed, another takes its place. Batches aren't served in the order that they came.
- A batch that's suspended, as by Ctrl-Z, while it's holding queries back, holds them and other batches
  back until it's resumed or killed.
- The journal has copies of pages, but gets a new file's permissions, by the umask, and not those of
  `pages`. A kill leaves it there. To keep a store private, restrict its folder.
- A batch opens its store once it has read all of its input, and before it waits for its turn. If STORE
  then comes to name another folder, other pages or nothing, the store counts as replaced, even for a
  batch of repeats. A store that's moved and linked back doesn't. A query answers from the store that it
  opened, or exits with 3 if that was removed before its turn.
- A copy mustn't be used until it's complete, so README.md's restore copies first and then renames.
- `pages` may be a link only if it leads straight to a file in the store's folder, by a relative path.
- `init` never replaces a store, and a store's settings can't be changed.
- A query that meets a damaged page stops there, so the rows that it has printed may be incomplete.
  Nothing repairs a damaged store.
- A page is out of date if it isn't the version that the header's ledger lists. If the header goes back
  along with every page that a command reads, as in a restored backup, the answer is that older store's.
- A journal that was made for another version of the pages, as after copying a backup over a store,
  stops every command with exit code 4 and changes nothing. Removing it makes those pages usable. A
  journal that an earlier build left is rolled back without that check.
- A store from before the ledger still works, and each page joins the ledger when it's next written.
  Until then, only `check` can be relied on to find it out of date, and only if another page disagrees
  with it.
- Earlier builds can't read a store that this one has written to.
