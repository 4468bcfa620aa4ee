// The journal's folder. Every change goes through `add`, and runs take turns by a lock on the
// folder, which the kernel drops if its holder dies.
import io
import unix { Process }
import ./kitchen { Kitchen }
import ./lines { Damage, Mark }
import ./records { Record }
import ./requests { Request }

pub type Trouble = no_journal | maybe_saved(io.Error)

// The folder's files, as they were at one moment.
type Snapshot { journal: List<u8>, seal: Mark }

// Unless it's sealed, the kitchen counts a record that a power cut could still lose.
pub data Reading { kitchen: Kitchen, is_sealed: Bool }

// Starts a journal, with this user as its supervisor.
pub fn create(folder: Path) -> Kitchen {
  io.make_folders(folder)
  add(folder, :plain(:found))
}

// Records what's asked, and returns the kitchen that results. It's on the disk when this returns.
pub fn add(folder: Path, request: Request) -> Kitchen {
  // Only a record that the kitchen's rules admitted is written, and it's synced before anyone is
  // told.
  claim before append(_, _, written) { last Kitchen.admit returned judged and judged == written }

  claim before Kitchen.admit(_, asked, _, _, _) { asked == request }
  claim if succeeds { append returned _ }

  // It's the event that was asked for, with the user and the boot id that the kernel gave.
  claim before append(_, _, written) { written.event == request.event() }
  claim before append(_, _, written) { last Process.user returned user and written.user == user }
  claim before append(_, _, written) { last boot_id returned boot and written.boot == boot }

  // It goes right after the records that it was judged against.
  claim before append(_, at, _) { last replay returned replayed_to and at == replayed_to }

  _lock = lock(folder, shared: false)
  found = snapshot(folder)
  var kitchen = Kitchen.new()
  end = replay(found, edit kitchen, ignore)
  if end.size == 0 and request != :plain(:found) { fail Trouble.no_journal }
  if end != found.seal { settle(folder, found.journal[..end.size], end) }

  record = kitchen.admit(request, Clock.now(), boot_id(), Process.user())
  append(folder, end, record) catch e { fail Trouble.maybe_saved(e) }
  kitchen
}

// Returns the kitchen as it is now.
pub fn load(folder: Path) -> Reading {
  var kitchen = Kitchen.new()
  is_sealed = read_back(folder, edit kitchen, ignore)
  kitchen.notice_boot(boot_id())
  Reading { kitchen, is_sealed }
}

// Passes on each record, and the kitchen just after it. Returns false if the last one is past the
// seal: its command was cut short, so it may be only in the kernel's cache.
pub fn read_back(folder: Path, edit kitchen: Kitchen, visit: fn(Record, Kitchen)) -> Bool {
  found = snapshot_between_writes(folder)
  end = replay(found, edit kitchen, visit)
  if end.size == 0 { fail Trouble.no_journal }
  end == found.seal
}

fn ignore(_record: Record, _kitchen: Kitchen) {}

// Linux draws a new id each time that it starts, which is how a power cut is noticed.
fn boot_id() -> Text { io.read_text("/proc/sys/kernel/random/boot_id").trim() }

fn lock(folder: Path, shared: Bool) -> io.Lock {
  io.lock("{folder}/", shared: shared) catch io.Error { reason: :missing, .. } {
    fail Trouble.no_journal
  }
}

fn snapshot_between_writes(folder: Path) -> Snapshot {
  _lock = lock(folder, shared: true)
  snapshot(folder)
}

fn snapshot(folder: Path) -> Snapshot {
  journal = io.read("{folder}/journal") catch io.Error { reason: :missing, .. } { [] }
  seal = io.read("{folder}/seal") catch io.Error { reason: :missing, .. } {
    if not journal.is_empty() { fail Damage.bad_seal }
    return Snapshot { journal, seal: Mark {} }
  }

  Snapshot { journal, seal: lines.parse_seal(seal) else fail Damage.bad_seal }
}

fn replay(found: Snapshot, edit kitchen: Kitchen, visit: fn(Record, Kitchen)) -> Mark {
  // **A damaged journal is never taken for a shorter one.** It's read at least as far as its seal,
  // and no record that the rules refuse is passed over.
  claim if succeeds { found.seal.size <= result.size <= found.journal.size }
  claim if succeeds { Kitchen.apply never failed }

  lines.read_records(found.journal, found.seal, (number, record) => {
    kitchen.apply(record) catch _ { fail Damage.unreadable_record(number) }
    visit(record, kitchen)
  })
}

// Makes sure of whole records that a run left past the seal, before anything is decided from them.
// It takes a new copy of the file: if their sync failed, Linux still reads them from its cache, but
// no later sync would put them on the disk.
fn settle(folder: Path, whole_records: [u8], end: Mark) {
  io.save("{folder}/journal", whole_records)
  io.save("{folder}/seal", end.seal())
}

// Writes a record at `end`, in place of anything torn, and then moves the seal past it.
fn append(folder: Path, end: Mark, record: Record) {
  claim if succeeds {
    io.Appender.sync returned _ and io.Appender.sync never failed
  }

  claim after io.Appender.add(_, _) returned _ { io.Appender.sync called }
  claim before io.Appender.cut_to(_, size) { size == end.size }
  claim if succeeds {
    any io.Appender.add(_, added) returned _ { added == end.next_line(record).0.bytes }
  }

  // A journal never has bytes before it has a seal, so a missing seal is always damage.
  if end.size == 0 { io.save("{folder}/seal", end.seal()) }

  (line, new_end) = end.next_line(record)
  var log = io.open_appender("{folder}/journal")
  if log.size < end.size { fail log.file.error(:changed) }
  log.cut_to(end.size)
  log.add(line)
  log.sync()
  io.save("{folder}/seal", new_end.seal())
}
