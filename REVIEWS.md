# Reviews

## 2027-01-08, at 5c2dfde

### Bug: restoring a backup while `add` runs lets a kill ruin a store

README.md says that to restore a backup, you replace the whole folder. Neither it nor NOTES.md says to
stop other commands first. Run this in bash, in an empty folder. The large batch takes a few seconds,
and the `mv` has to come while it has the store open.

```bash
rows() { echo bird,time,lat,lon; seq -f "b%g,2026-04-01T0$2:00:00Z,1,$2" $1; }
flights init birds; rows 1000 0 | flights add birds
flock -s birds cp -r birds backup
rows 1000 1 | flights add birds
rows 100000 2 | flights add birds &
sleep 1; mv birds old; cp -r backup birds
rows 20000 3 | flights add birds &    # Leave this line out for the second case.
until [ -e birds/journal ] || ! kill -0 $!; do :; done; sleep 0.02; kill -9 $!
flights check birds; wait
flights check birds; flights check old
```

**The right answer:** both stores are sound, and the killed batch is all there or not at all. SPEC.md
promises whole chains "after any kill", and rule 2 of NOTES.md that an acknowledged batch is never lost.

**What it did,** on every try:
1. **The restored store is ruined.** Just after the kill, `check birds` says `ok`. Once the earlier `add`
   has ended, `birds` has no journal, and `check`, `track birds b1` and `add` all exit with 4:
   `page 877 is damaged: it or the header is out of date`. Nothing repairs that, so any batch that was
   acknowledged since the restore goes with it.
2. **Without the marked line, the store that was set aside is ruined.** The kill then stops the large
   batch. `old` gives that same error, and it has the only copy of the second batch, which was
   acknowledged. `birds`, where no command was started, exits with 4 too: `the journal was made for
   other pages`.

With no kill, the large batch prints `added 100,000 positions` after the restore and exits with 0, but
it's in `old`, and not in `birds`. If `birds` is a link that's pointed at another store during an `add`,
the journal likewise appears in the other store.

### For the owner to decide

README.md or NOTES.md allows each of these, so they aren't counted as bugs. I saw each one.
- **A tag that sleeps at night defeats `--max-absence`.** A stork at one spot in the marsh at 18:00, 20:00
  and 04:00 has two crossings with `--max-absence 24h`, under the default 6-hour limit on a silence. So
  its stopover counts once a day, and a store's limit can't be changed. This is NOTES.md's open question.
- **A copy can silently lack an acknowledged batch.** Copy the journal during a commit, and refresh that
  copy with `cp birds/* copy` afterwards. `check copy` said `ok`, with 32 positions of 3,000,032.
- **README.md's backup command, run twice, leaves the old backup in place.** The new one goes inside it, in
  `backup/birds`, so restoring `backup` silently gives the older store. It does say to use a new folder.
- **A script that writes while it reads a long answer hangs,** as when it runs `withdraw` on the first of
  10,000 rows from `track`. It prints that it's waiting for the lock. A plain pipe between them works.
- **A flight over a pole is missed.** From 89,0 to 89,180 in four hours doesn't cross `-180,89.5,180,90`,
  since flights are straight in latitude and longitude.

### What else I tried, and found right

- 984 generated stores, each with 14 mixed batches of `add`, `withdraw` and `restore`, against a model of
  my own in exact fractions. All counts, refusals and lists matched, and so did the crossings and journeys
  of 27,552 searches. They had every option, ties, edges, areas of one point, the antimeridian,
  microsecond flights, leaves of 2 to 212, and the years 10 and 9900.
- About 90 odd times, numbers, names and CSV layouts, and the extremes of the durations.
- 222 kills and full disks, at each write, sync, rename and removal of the three kinds of batch.
- Eight writers at once, a store cut short, one behind a link, one inside another, a full or closed
  output, and the program piped into itself.
- One bird with 3 million positions, 3 million at one spot, 500,000 stays, and 200,000 birds. Each was
  added late, searched, withdrawn and restored. No command took over 16 s.

## 2027-01-08, second review, at 5587d32

The code is the same as in the review above, so its bug is still open.

### Bug: a loop of queries and a feed of batches stall each other for minutes

This prints every bird's track, first alone, and then while a one-row batch arrives every 2 seconds for a
minute. The loop only queries, and reads its answers as fast as it can. Run it in bash, in an empty folder.
The first answer has to be longer than a pipe holds, and a batch has to arrive while it's being printed.

```bash
rows() { echo bird,time,lat,lon; seq -f "$1%g,2026-04-01T00:00:00Z,1,1" $2; }
flights init birds; rows b 5000 | flights add birds
tracks() { flights birds birds | tail -n +2 | while IFS=, read b _; do flights track birds $b; done; }
time tracks > alone.csv
(for i in $(seq 30); do sleep 2; rows new$i- 1 | flights add birds & done; wait) &
time tracks > busy.csv; wait
```

**The right answer:** it all takes seconds. NOTES.md says that "a waiting `add` holds new queries back for
up to 10 seconds". The loop takes 5 s alone, and 16 s if the feed waits for each `add` before the next.

**What it did:** the loop took **305 s**, which is 10 s more for every batch. It printed nothing for minutes,
long after the last batch had arrived, and none of the 30 batches was stored in that time. The answers
were right in the end. A lone query suffers too: with one unread answer and eight waiting batches, a
`track` of one position took 39 s.

### Bug in README.md: its backup command copies nothing if the store is behind a link

```bash
flights init disk; ln -s disk birds    # As when the store is kept on a larger disk.
printf 'bird,time,lat,lon\nstork,2026-04-01T00:00:00Z,1,1\n' | flights add birds
flock -s birds cp -r birds backup; flights check backup
truncate -s 4096 birds/pages; flights check backup
```

**The right answer:** the backup is sound both times, since NOTES.md calls this "a safe way" to copy a store.

**What it did:** `backup` is only a second link to the live store. `check backup` first says `ok`, and then
exits with 4, so no copy of the data is left. The fault is in the advice, and not in the engine.

### For the owner to decide

I saw each of these. The notes allow them or don't cover them, so they aren't counted as bugs.
- **A second `--area` silently replaces the first,** so asking about two marshes lists only one's crossings.
- **The journal is less private than the pages.** With `pages` at mode 600 and a umask of 022, the journal
  has copies of those pages at mode 644, and a kill leaves it there.
- **A waiting `add` that's suspended, as by Ctrl-Z, holds back new queries.** I gave up on one after 40 s.
- **One name can silently become two birds.** `José` with a composed and with a combining accent look alike
  in `birds`, and a crossing between their positions is missed.
- **A withdrawn fix at longitude 180 is added again** if an export writes it as -180.
- **A store from before the ledger still gives a wrong answer from an out-of-date page.** `track` printed
  three of four positions, and exited with 0.
- **Fixes at `23:59:60` and the next `00:00:00` refuse the whole batch,** if the bird moved between them.

### What else I tried, and found right

- Stores and interrupted commits from four earlier builds, read, recovered and changed by this one, and
  the other way round. An earlier build either worked or refused, and harmed nothing.
- 1,690 I/O errors, interrupted calls, SIGTERMs and kills, in batches that first had to recover from an
  earlier kill. They hit reads, opens and locks as well as writes. Also recovery from a 1.1 GB journal.
- Each page of a store with withdrawn positions, in turn zeroed, altered, misplaced or out of date, and
  then each kind of batch. `check` always noticed, no answer was wrong, and a stopped batch changed nothing.
- A year of 300 hourly birds near the antimeridian, in 365 batches: forward, backward, shuffled and
  interleaved. With its wild fixes withdrawn, each store gave a clean one's answers to 36 searches, and no
  command took 2 s.
- 400 rounds of withdrawing and restoring, for eight patterns and two leaf sizes. None grew after round 30.
- Names like options or in other scripts, bare CRs, Latin-1, an unclosed quote before 2 million rows,
  200,000 columns, named pipes, odd paths, and a closed standard error.
