// What a command does if its store is moved, removed or relinked while it runs.
import file_details
import io
import sim
import server/scenarios {
  CommandResult, main_host, read_file_bytes, run_command, start_command, write_file,
}
import ./helpers {
  failure, leave_a_journal, output, result_of, saved_pages, with_machine, with_spring,
}

with scenarios

const replaced = failure(3, "the store was moved or replaced while this command ran")

test "a batch isn't acknowledged if a backup was restored while it waited" {
  with_spring(() => {
    backup = saved_pages()
    lock = main_host().run_function(() => io.lock("db/"))
    waiting = start_command("add db late.csv")
    scenarios.wait(1s)

    waiting.signal(:stop)
    main_host().run_function(() => io.rename("db", "old"))
    write_file("db/pages", backup)
    _ = take lock
    waiting.signal(:cont)

    expect result_of(waiting) == replaced
    expect saved_pages() == backup and read_file_bytes("old/pages") == backup
  })
}

// The ways for the path `db` to stop naming one store, and name the one in `new`.
type Replacement = move | relink | remove

fn Replacement.prepare(self) {
  if self is :relink {
    io.rename("db", "old")
    file_details.make_symlink("old", "db")
  }
}

fn Replacement.carry_out(self) {
  match self {
    :move => io.rename("db", "old")
    :relink => io.remove("db")
    :remove => io.remove_tree("db")
  }

  if self is :relink { file_details.make_symlink("new", "db") } else { io.rename("new", "db") }
}

const most_file_operations = 100

// Returns none if the command ends before that file operation.
fn Replacement.during(self, command: Str, operation: Int) -> CommandResult? {
  main_host().run_function(() => @prepare())
  (result, interruption) = sim.pause_at_file_operation(
    operation,
    1m,
    () => run_command(command),
    _ => main_host().run_function(() => @carry_out()),
  )

  if interruption is none { return none }
  expect operation < most_file_operations
  result
}

// Unlike `read_file_bytes`, this follows a link.
fn files_of(store: Path) -> List<(Text, List<u8>)> {
  main_host()
    .run_function(() => io.list_names(store).map(name => (name, io.read("{store}/{name}"))))
}

// Both stores have a journal, so that it shows if a command reads or removes the wrong one.
test "whenever its store is replaced, a command keeps to one of the two" {
  command = each("add db late.csv", "add db spring.csv", "withdraw db spring.csv", "track db stork")
  (replacement, operation) = (each(Replacement.all), each(1..=most_file_operations))
  with_spring(() => {
    (pages, before) = (saved_pages(), run_command("track db stork"))
    undisturbed = run_command(command)
    after = run_command("track db stork")
    write_file("db/pages", pages)

    _ = output("init new")
    _ = output("add new spring.csv")
    for store in ["db", "new"] { leave_a_journal(store) }

    (old_files, new_files) = (files_of("db"), files_of("new"))
    result = replacement.during(command, operation) else return
    if command.starts_with("track") {
      expect result == undisturbed or (replacement is :remove and result == replaced)
      expect files_of("db") == new_files
    } else if files_of("db") != new_files {
      // It hadn't opened a store yet.
      expect result == undisturbed and run_command("track db stork") == after
      expect replacement is :remove or files_of("old") == old_files
    } else {
      expect result == replaced
      if replacement is not :remove {
        _ = output("check old")
        expect [before, after].has(run_command("track old stork"))
      }
    }
  })
}

test "whenever its folder is replaced, init puts no pages beside another's journal" {
  (replacement, operation) = (each(Replacement.all), each(1..=most_file_operations))
  with_machine(() => {
    write_file("new/journal", "another's")
    main_host().run_function(() => io.make_folders("db"))
    new_files = files_of("new")
    _ = replacement.during("init db", operation) else return
    expect files_of("db") == new_files
  })
}
