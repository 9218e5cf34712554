// How `--max-absence` combines a bird's stays into one crossing.
import server/scenarios
import ./helpers { output, rows, with_store }

with scenarios

// The stork has four stays in the marsh at -7,36,-6,37, with absences of 2, 2 and 10 hours.
const stopover = rows([
  "stork,2026-04-01T00:00:00Z,36.5,-7.5",
  "stork,2026-04-01T02:00:00Z,36.5,-6.5",
  "stork,2026-04-01T04:00:00Z,36.5,-5.5",
  "stork,2026-04-01T06:00:00Z,36.5,-6.5",
  "stork,2026-04-01T08:00:00Z,36.5,-5.5",
  "stork,2026-04-01T12:00:00Z,36.5,-7.5",
  "stork,2026-04-01T16:00:00Z,36.5,-8",
  "stork,2026-04-01T20:00:00Z,36.5,-7.5",
  "stork,2026-04-01T22:00:00Z,36.5,-6.5",
  "stork,2026-04-02T00:00:00Z,36.5,-5.5",
  "stork,2026-04-02T02:00:00Z,36.5,-4.5",
  "crane,2026-04-01T03:00:00Z,35.5,-6.5",
  "crane,2026-04-01T05:00:00Z,37.5,-6.5",
])

test "stays are one crossing if each absence is at most the limit" {
  with_store(batch: stopover, () => {
    expect output("crossings db --area -7,36,-6,37 --max-absence 2h").lines() == [
      "crossing,bird,entered,left,positions_inside",
      "1,stork,2026-04-01T01:00:00Z,2026-04-01T11:00:00Z,2",
      "2,crane,2026-04-01T03:30:00Z,2026-04-01T04:30:00Z,0",
      "3,stork,2026-04-01T21:00:00Z,2026-04-01T23:00:00Z,1",
    ]
    expect output("crossings db --area -7,36,-6,37 --max-absence 119m").lines() == [
      "crossing,bird,entered,left,positions_inside",
      "1,stork,2026-04-01T01:00:00Z,2026-04-01T03:00:00Z,1",
      "2,crane,2026-04-01T03:30:00Z,2026-04-01T04:30:00Z,0",
      "3,stork,2026-04-01T05:00:00Z,2026-04-01T07:00:00Z,1",
      "4,stork,2026-04-01T09:00:00Z,2026-04-01T11:00:00Z,0",
      "5,stork,2026-04-01T21:00:00Z,2026-04-01T23:00:00Z,1",
    ]
  })
}

test "stays are combined across a silence of just the limit, but no longer" {
  track = [
    "1T12:00:00Z,11,11", "1T14:00:00Z,11,13", "1T20:00:00Z,11,13", "1T22:00:00Z,11,11",
    "2T00:00:00Z,11,13", "2T08:00:00Z,11,13", "2T10:00:00Z,11,11",
  ]
  with_store(batch: rows(track.map(row => "stork,2026-04-0{row}")), () => {
    expect output("crossings db --area 10,10,12,12 --max-absence 24h").lines()[1..] == [
      "1,stork,2026-04-01T12:00:00Z,2026-04-01T23:00:00Z,2",
      "2,stork,2026-04-02T09:00:00Z,2026-04-02T10:00:00Z,1",
    ]
  })
}

test "the period cuts the stays before they're combined" {
  with_store(batch: stopover, () => {
    expect output(
      "crossings db --area -7,36,-6,37 --max-absence 12h --since 2026-04-01T04:00:00Z --until 2026-04-01T22:30:00Z"
    ).lines()
      == [
        "crossing,bird,entered,left,positions_inside",
        "1,crane,2026-04-01T04:00:00Z,2026-04-01T04:30:00Z,0",
        "2,stork,2026-04-01T05:00:00Z,2026-04-01T22:30:00Z,2",
      ]
  })
}

test "a combined crossing has one journey, with all of its trips" {
  with_store(batch: stopover, () => {
    expect output("journeys db --area -7,36,-6,37 --max-absence 2h --before 0s --after 5h").lines()
      == [
        "crossing,bird,phase,time,lat,lon",
        "1,stork,before,2026-04-01T00:00:00Z,36.5,-7.5",
        "1,stork,inside,2026-04-01T02:00:00Z,36.5,-6.5",
        "1,stork,away,2026-04-01T04:00:00Z,36.5,-5.5",
        "1,stork,inside,2026-04-01T06:00:00Z,36.5,-6.5",
        "1,stork,away,2026-04-01T08:00:00Z,36.5,-5.5",
        "1,stork,after,2026-04-01T12:00:00Z,36.5,-7.5",
        "1,stork,after,2026-04-01T16:00:00Z,36.5,-8",
        "2,crane,before,2026-04-01T03:00:00Z,35.5,-6.5",
        "2,crane,after,2026-04-01T05:00:00Z,37.5,-6.5",
        "3,stork,before,2026-04-01T20:00:00Z,36.5,-7.5",
        "3,stork,inside,2026-04-01T22:00:00Z,36.5,-6.5",
        "3,stork,after,2026-04-02T00:00:00Z,36.5,-5.5",
        "3,stork,after,2026-04-02T02:00:00Z,36.5,-4.5",
      ]
    expect output(
      "journeys db --area -7,36,-6,37 --max-absence 12h --since 2026-04-01T08:00:00Z --before 3h --after 0s"
    ).lines()
      == [
        "crossing,bird,phase,time,lat,lon",
        "1,stork,before,2026-04-01T06:00:00Z,36.5,-6.5",
        "1,stork,before,2026-04-01T08:00:00Z,36.5,-5.5",
        "1,stork,away,2026-04-01T12:00:00Z,36.5,-7.5",
        "1,stork,away,2026-04-01T16:00:00Z,36.5,-8",
        "1,stork,away,2026-04-01T20:00:00Z,36.5,-7.5",
        "1,stork,inside,2026-04-01T22:00:00Z,36.5,-6.5",
        "1,stork,after,2026-04-02T00:00:00Z,36.5,-5.5",
      ]
  })
}
