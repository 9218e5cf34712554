// What's left after a kill, a power cut or a disk failure.
import server/scenarios { check_all_or_nothing, remove_file, run_command, write_file }
import ../flight_store { Action }
import ./helpers {
  crane_rows, failure, leave_a_journal, output, rows, saved_pages, whole_state, with_spring,
}

with scenarios

test "whatever fails, a batch that splits leaves is all there or not at all" {
  with_spring(() => check_all_or_nothing("add db mixed.csv", reads: whole_state))
}

test "whatever fails, a withdrawal or a restore is all done or not at all" {
  with_spring(() => {
    write_file("bad.csv", rows(crane_rows) + "stork,2026-04-01T07:00:00Z,10,10\n")
    action = each(Action.withdraw, Action.restore)
    if action is :restore { _ = output("withdraw db bad.csv") }
    check_all_or_nothing("{action.name} db bad.csv", reads: whole_state)
  })
}

test "pages that are restored beside a later journal work once it's removed" {
  with_spring(() => {
    (backup, answer) = (saved_pages(), output("track db stork"))
    _ = output("add db late.csv")
    leave_a_journal("db")

    write_file("db/pages", backup)
    for command in ["track db stork", "add db late.csv"] {
      expect run_command(command) == failure(
        4,
        "the journal was made for other pages. If you copied these pages here, remove the journal",
      )
    }

    remove_file("db/journal")
    expect output("track db stork") == answer
  })
}
