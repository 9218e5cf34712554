// How positions are withdrawn, kept out and restored.
import server/scenarios { run_command, write_file }
import ./helpers {
  crane_rows, cut_short, failure, output, rows, saved_pages, spring, with_spring, with_store,
}

with scenarios

test "wild fixes are withdrawn, kept out, corrected and restored" {
  wild_stork = "stork,2026-04-01T07:00:00Z,0,0"
  first_crane = "crane,2026-04-01T00:00:00Z,37,-7"
  wild_crane = "crane,2026-04-01T04:00:00Z,37,-6.3"
  tern = "tern,2026-04-01T05:00:00Z,37,-6.4"
  sent = rows([
    "stork,2026-04-01T06:00:00Z,37,-7",
    wild_stork,
    "stork,2026-04-01T08:00:00Z,37,-6",
    first_crane,
    wild_crane,
    "crane,2026-04-01T08:00:00Z,37,-6",
    tern,
  ])
  bad = rows([tern, wild_stork, wild_crane, "stork,2026-04-01T09:00:00+02:00,0.0,0.00"])
  with_store(batch: sent, () => {
    write_file("bad.csv", bad)
    expect output("withdraw db bad.csv") == "withdrew 3 positions, skipped 1 repeat\n"
    expect output("crossings db --area -6.5,36.9,-6.2,37.1").lines()[1..]
      == ["1,stork,2026-04-01T07:00:00Z,2026-04-01T07:36:00Z,0"]
    expect output("add db", sent + "stork,2026-04-01T07:00:00Z,37.05,-6.4\n")
      == "added 1 position, skipped 4 repeats and 3 withdrawn\n"

    pages = saved_pages()
    expect run_command("restore db", input: rows([wild_crane, wild_stork]))
      == failure(1, "stork can't be in two places at 2026-04-01T07:00:00Z")
    expect saved_pages() == pages

    expect output("restore db", rows([tern, first_crane]))
      == "restored 1 position, skipped 1 repeat\n"
    expect output("withdrawn db") == rows([wild_crane, wild_stork])
  })
}

test "a bird whose track is withdrawn is unknown until it has a position again" {
  with_spring(() => {
    expect output("withdrawn db") == rows([])
    expect output("withdraw db", output("track db crane"))
      == "withdrew 2 positions, skipped 0 repeats\n"
    expect output("add db spring.csv") == "added 0 positions, skipped 5 repeats and 2 withdrawn\n"

    expect output("birds db").lines()[1..] == ["stork,2026-04-01T00:00:00Z,2026-04-02T09:00:00Z"]
    expect run_command("track db crane") == failure(1, "there's no bird named crane")
    expect output("check db").starts_with("ok: 1 bird, 5 positions, 3 leaves, ")
    expect output("withdrawn db crane") == rows(crane_rows)
    expect output("withdrawn db stork") == rows([])
    expect run_command("withdrawn db dodo") == failure(1, "there's no bird named dodo")

    _ = output("add db", rows(["crane,2026-04-01T08:00:00Z,6,6"]))
    expect output("track db crane").lines()[1..] == ["crane,1,2026-04-01T08:00:00Z,6,6"]
  })
}

test "one time may have many withdrawn positions, which conflict with nothing" {
  fixes = ["-10,0", "-2,-180", "-2,9", "-2,10", "-2,180", "3,0"].map(
    place => "tern,2026-04-01T00:00:00Z,{place}"
  )
  with_spring(() => {
    for index in [3, 0, 5, 1, 4, 2] {
      expect output("add db", rows([fixes[index]])) == "added 1 position, skipped 0 repeats\n"
      expect output("withdraw db", rows([fixes[index]]))
        == "withdrew 1 position, skipped 0 repeats\n"
    }

    expect output("withdrawn db") == rows(fixes)
    expect output("add db", rows(fixes + fixes))
      == "added 0 positions, skipped 0 repeats and 12 withdrawn\n"
    expect run_command("restore db", input: rows(fixes[..2]))
      == failure(1, "tern can't be in two places at 2026-04-01T00:00:00Z")
  })
}

table Unknown     | text: Str                        | message: Str {
  bird            | "dodo,2026-04-01T08:00:00Z,5,5"  | "no such position: dodo at 2026-04-01T08:00:00Z"
  time            | "crane,2026-04-01T08:30:00Z,5,5" | "no such position: crane at 2026-04-01T08:30:00Z"
  place           | "crane,2026-04-01T09:00:00Z,5,6" | "no such position: crane at 2026-04-01T09:00:00Z"
  withdrawn_place | "crane,2026-04-01T08:00:00Z,6,5" | "no such position: crane at 2026-04-01T08:00:00Z"
}

test "a row that names no position refuses the whole batch" {
  with_spring(() => {
    _ = output("withdraw db", rows(crane_rows[..1]))
    pages = saved_pages()
    command = each("withdraw db", "restore db")
    for row in Unknown.all {
      expect run_command(command, input: "{spring}{row.text}\n") == failure(1, row.message)
    }

    expect run_command(command, input: spring.trim_end()) == cut_short(8)
    expect saved_pages() == pages
  })
}
