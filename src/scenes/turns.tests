// How commands that run at once take turns. How long each waits is tested in ../turn.tests.
import io
import server/scenarios { check_concurrent, main_host, start_command }
import ./helpers { crane_rows, output, result_of, rows, whole_state, with_spring }

with scenarios

table Concurrent | arguments: Str {
  add_late       | "add db late.csv"
  add_mixed      | "add db mixed.csv"
  check          | "check db"
  init           | "init db"
}

test "two commands at once act as if one ran after the other" (
  first: Concurrent,
  second: Concurrent,
) {
  with_spring(() => check_concurrent(first.arguments, second.arguments, reads: whole_state))
}

test "a withdrawal or a restore takes turns with another command" {
  (first, second) = each(
    ("withdraw db spring.csv", "restore db spring.csv"),
    ("withdraw db late.csv", "add db late.csv"),
    ("restore db spring.csv", "withdrawn db"),
  )
  with_spring(() => {
    _ = output("withdraw db", rows(crane_rows))
    check_concurrent(first, second, reads: whole_state)
  })
}

test "a batch that's suspended after a long wait holds nobody up" {
  with_spring(() => {
    lock = main_host().run_function(() => io.lock("db/", shared: true))
    suspended = start_command("add db late.csv")
    scenarios.wait(1s)
    next = start_command("add db mixed.csv")
    scenarios.wait(35s)
    expect [suspended, next].all(batch => batch.stderr().contains("waiting for the lock on db"))

    suspended.signal(:stop)
    _ = take lock
    expect result_of(next).exit_code == 0
    _ = output("check db")
    suspended.signal(:cont)
    expect result_of(suspended).exit_code == 0
  })
}
