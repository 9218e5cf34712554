// Carries out one batch, from reading it to acknowledging it, so that all of it takes effect or
// none.
import io
import ./batch
import ./flight_store { Action, Store, Tally }
import ./home
import ./leaf
import ./pager
import ./report

// These refuse a batch, and name the bird and the time of the row that's at fault.
pub data InTwoPlaces { name: Text, time: Moment }
pub data NoSuchPosition { name: Text, time: Moment }

// Reads the batch from standard input if there's no file.
pub fn apply_batch(action: Action, folder: Path, file: Path?) {
  // A batch has one commit, which no refusal comes before, and is only acknowledged after it.
  claim Store.commit.calls.size <= 1
  claim before Store.commit(_) { Store.apply never failed }
  claim before Store.apply(_, _, _, _) { Store.commit never called }
  claim before Console.print(_) { Store.commit returned _ }

  // Since its last write, the path has been seen to name the store that was opened.
  claim before Console.print(_) {
    last home.Home.confirm returned _
      and after pager.Pager.write_changes(_, _) returned _ { home.Home.confirm returned _ }
  }

  // That commit has every bird's rows.
  claim before Store.commit(_) {
    last batch.read returned rows and every name, positions in rows.by_bird {
      Store.apply(_, action, name, positions) returned _
    }
  }

  claim if succeeds { Store.commit returned _ }

  // The input is read before the store is locked, so that a slow pipe holds nobody up.
  batch.Batch { by_bird, size } = batch.read(io.reader_or_stdin(file))
  var store = flight_store.open(folder, :writing), total = Tally {}
  for name, positions in take by_bird {
    tally = store.apply(action, name, positions) catch failure {
      match failure {
        leaf.Conflict(conflict) => fail InTwoPlaces { name, time: conflict.time }
        leaf.Missing(missing) => fail NoSuchPosition { name, time: missing.time }
        pager.Damaged(damage) => fail damage
        io.Error(error) => fail error
      }
    }

    total.changed += tally.changed
    total.withdrawn += tally.withdrawn
  }

  store.commit()
  Console.print(report.acknowledgment(action, size, total))
}
