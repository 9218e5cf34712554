// Decides whose turn it is at a store: many readers' or one writer's.
//
// The folder's lock is all that keeps them apart. But overlapping readers could keep a writer out
// for good, so the first writer in line closes a door on new ones for a while. The writers behind
// it don't, so that readers wait no longer for many than for one.
import clock { Timer }
import io
import system { Disk }
import ./home { Access, Home }

// The door stays closed for this long. It can't be forever, since a reader that's already in may be
// waiting for a new one, as in a pipeline of queries.
pub const right_of_way = 10s

// If that wasn't enough, it closes once more, when the readers that were in the way have left.
const second_chance = 2s

// Commands tell each other these things by locking one byte of the pages for each. Only the command
// that set a sign can clear it, and it loses all of its signs when its turn ends or it's killed.
type Sign =
  // One writer has the right to close the door. It keeps this sign to the end of its turn.
  | first_in_line
  // New readers have to wait. That writer clears this once it has the lock, or its time runs out.
  | door_closed
  // A reader got in while no writer was first in line. It keeps this sign to the end of its turn,
  // so that a writer can tell when all the readers that came before it have left.
  | early_reader

// It lasts until it's dropped.
pub type Turn { lock: io.Lock, signs: io.File }

pub fn wait_for_turn(home: Home, access: Access) -> Turn {
  claim if succeeds { io.Folder.lock(shared: access is :reading) returned _ }

  signs = home.open_pages(access)
  lock = match access {
    :reading => lock_to_read(home.folder, signs)
    :writing => lock_to_write(home.folder, signs)
  }

  Turn { lock, signs }
}

fn lock_to_read(folder: io.Folder, signs: io.File) -> io.Lock {
  wait_until_cleared(folder, signs, :door_closed)
  lock = folder.lock(shared: true)
  if not is_shown(signs, :first_in_line) { _ = set_sign(signs, :early_reader, :shared) }
  lock
}

// A writer goes through these stages until one gives it the lock. The last holds nobody back, and
// just waits for a moment when the store is idle.
fn lock_to_write(folder: io.Folder, signs: io.File) -> io.Lock {
  wait_in_line(folder, signs) else hold_readers_back(folder, signs) else folder.lock()
}

// Returns none once this writer is first in line, or the lock if the store falls idle before that.
fn wait_in_line(folder: io.Folder, signs: io.File) -> io.Lock? {
  var wait = Wait { start: Clock.monotonic() }
  while not set_sign(signs, :first_in_line, :exclusive) {
    // The first in line may have been suspended, so an idle store isn't left for it.
    if not is_shown(signs, :door_closed) and try_lock(folder, 0s) is some(lock) { return lock }
    wait.pause(folder)
  }

  none
}

// Closes the door, and closes it once more if an early reader outlasts that. Returns none if that
// doesn't get this writer the lock.
fn hold_readers_back(folder: io.Folder, signs: io.File) -> io.Lock? {
  if lock_behind_door(folder, signs, right_of_way) is some(lock) { return lock }
  if not is_shown(signs, :early_reader) { return none }

  wait_until_cleared(folder, signs, :early_reader)
  lock_behind_door(folder, signs, second_chance)
}

fn lock_behind_door(folder: io.Folder, signs: io.File, limit: Duration) -> io.Lock? {
  _ = set_sign(signs, :door_closed, :shared)
  lock = try_lock(folder, limit)
  _ = set_sign(signs, :door_closed, :unlock)
  lock
}

fn try_lock(folder: io.Folder, limit: Duration) -> io.Lock? {
  lock = folder.lock(limit) catch io.Error { reason: :busy, .. } { return none }
  lock
}

// Returns false if the sign is asked for exclusively, and another command has it.
fn set_sign(signs: io.File, sign: Sign, mode: system.Lock) -> Bool {
  match Disk.lock(signs.handle, Int(sign), 1, mode) {
    :done => true
    :failed(:busy) => false
    :failed(reason) => fail signs.error(reason)
  }
}

// Says whether another command has set the sign.
fn is_shown(signs: io.File, sign: Sign) -> Bool {
  match Disk.is_locked(signs.handle, Int(sign), 1) {
    :locked => true
    :unlocked => false
    :failed(reason) => fail signs.error(reason)
  }
}

fn wait_until_cleared(folder: io.Folder, signs: io.File, sign: Sign) {
  var wait = Wait { start: Clock.monotonic() }
  while is_shown(signs, sign) { wait.pause(folder) }
}

// Waits for a sign as `io.lock` waits for a lock: it looks less and less often, and says so once it
// has taken longer than a closed door explains.
type Wait { start: MonotonicTime, is_reported: Bool = false }

fn Wait.pause(edit self, folder: io.Folder) {
  waited = Clock.monotonic() - @start
  if waited > right_of_way + 1s and not @is_reported {
    Log.line("waiting for the lock on {folder.name}: end the run that has it")
    @is_reported = true
  }

  // `tasks.sleep` would bring in a scheduler, which makes every command slower to start.
  if Timer.sleep(min(1ms + waited / 200, 64ms)) is not :woke { fail folder.error("", :canceled) }
}
