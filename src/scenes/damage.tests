// What commands do with pages that are damaged or out of date.
import server/scenarios { CommandResult, run_command, write_file }
import ../pager
import ./helpers { failure, output, rows, saved_pages, whole_state, with_spring, with_store }

with scenarios

test "check reports damage to any page" {
  with_spring(() => {
    expect output("check db") == "ok: 2 birds, 7 positions, 4 leaves, 9 pages, max silence 21600s\n"
    intact = saved_pages()
    for page in 0..9 {
      var damaged = copy intact
      damaged[page * pager.page_size + 9] ^= 4
      write_file("db/pages", damaged)
      expect run_command("check db") == failure(4, "page {page} is damaged: its checksum is wrong")
    }
  })
}

fn with_page_from(older: [u8], page: Int, newer: [u8]) -> List<u8> {
  (start, end) = (page * pager.page_size, (page + 1) * pager.page_size)
  newer[..start] + older[start..end] + newer[end..]
}

test "an out-of-date leaf is reported by each command that reads it" {
  first_batch = rows([
    "tern,2026-04-01T00:00:00Z,0,0",
    "tern,2026-04-01T02:00:00Z,4,4",
    "tern,2026-04-01T04:00:00Z,8,8",
  ])
  detour = rows(["tern,2026-04-01T01:00:00Z,3,1"])

  // The larger leaf isn't split, and keeps its bounds, so no other page disagrees with its old
  // self.
  leaf_size = each(2, 4)
  with_store("--leaf-size {leaf_size}", first_batch, () => {
    older = saved_pages()
    _ = output("add db", detour)
    write_file("db/pages", with_page_from(older, 3, saved_pages()))

    for command in [
      "check db",
      "birds db",
      "track db tern",
      "crossings db --area 1,3,1,3",
      "journeys db --area 1,3,1,3",
      "add db",
    ] {
      result = run_command(command, input: detour)
      expect result.exit_code == 4
      expect result.stderr == "flights: page 3 is damaged: it or the header is out of date\n"
    }
  })
}

test "whichever page is out of date, a query is right or stops, and check stops" {
  with_spring(() => {
    older = saved_pages()
    _ = output("add db mixed.csv")
    (newer, answers) = (saved_pages(), whole_state.map(query => output(query)))
    for page in 0..older.size / pager.page_size {
      damaged = with_page_from(older, page, newer)
      if damaged == newer { continue }

      write_file("db/pages", damaged)
      expect run_command("check db").exit_code == 4
      for index, query in whole_state {
        result = run_command(query)
        expect result == CommandResult { exit_code: 0, stdout: answers[index] }
          or (result.exit_code == 4 and answers[index].starts_with(result.stdout))
      }
    }
  })
}
