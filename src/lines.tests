import random
import ./records { Event }

fn record_of(event: Event) -> Record { Record { at: Moment.epoch(), boot: "b", user: 1, event } }

// Returns a journal, and the marks before and after each of its records.
fn journal_of(events: [Event]) -> (List<u8>, List<Mark>) {
  var journal = List<u8>(), marks: List<Mark> = [Mark {}]
  for at, event in events {
    (line, end) = marks[at].next_line(record_of(event))
    journal.extend(line)
    marks.push(end)
  }

  (journal, marks)
}

fn events_in(journal: [u8], seal: Mark) -> List<Event> {
  var events = List<Event>()
  _ = read_records(journal, seal, (_, record) => events.push(record.event))
  events
}

const sample: List<Event> = [:found, :pour("A", "kicap manis"), :confirm(2)]

test "records and seals read back" (events: List<Event>) {
  (journal, marks) = journal_of(events)
  for mark in marks {
    expect parse_seal(mark.seal()) == mark
    expect events_in(journal, mark) == events
  }
}

test "a record reads back with its time, boot and user" (record: Record) {
  (line, end) = Mark {}.next_line(record)
  var read = List<Record>()
  expect read_records(line, end, (_, each_record) => read.push(each_record)) == end
  expect read == [record]
}

test "a seal with a flipped bit is damage, or loses nothing" {
  (journal, marks) = journal_of(sample)
  var seal = marks[3].seal().into_bytes()
  seal[each(0..seal.size)] ^= u8(1 << each(0..8))
  mark = parse_seal(seal) else return

  // A digit of the checksum may only have changed its case.
  if mark != marks[3] {
    expect events_in(journal, mark) fails :bad_seal | :bad_line(4)
  }
}

test "a cut or a flipped bit is damage if it's sealed, and loses only the last record if not" {
  (journal, marks) = journal_of(sample)
  for at in 0..journal.size {
    var versions: List<List<u8>> = [copy journal[..at]]
    for bit in 0..8 {
      var flipped = copy journal
      flipped[at] ^= u8(1 << bit)
      versions.push(flipped)
    }

    for damaged in versions {
      expect events_in(damaged, marks[3]) fails :bad_line(_)
      if at >= marks[2].size { expect events_in(damaged, marks[2]) == sample[..2] }
    }
  }
}

// Returns the journal with one stretch of it overwritten, removed or added to.
fn with_damage(journal: [u8], edit rng: random.Rng) -> List<u8> {
  from = rng.below(journal.size)
  size = min(1 + rng.below([1, 20, 300][rng.below(3)]), journal.size - from)
  junk = List.filled(size, [u8(0), '\n', 'x'][rng.below(3)])
  match rng.below(3) {
    0 => journal[..from] + junk + journal[from + size..]
    1 => journal[..from] + journal[from + size..]
    else => journal[..from] + junk + journal[from..]
  }
}

test "whatever the seal, damage never hides a record that's still there" (
  more: List<Event>,
  seed: u64,
) {
  events = sample + more
  (journal, marks) = journal_of(events)
  var rng = random.new(seed)
  for _ in 0..20 {
    seal = marks[rng.below(marks.size)]
    damaged = with_damage(journal, edit rng)
    found = events_in(damaged, seal) catch _ { continue }
    expect found == events[..found.size]

    // A single line whose checksum is wrong can't be told from a torn write.
    dropped = damaged[marks[found.size].size..]
    for at in found.size..events.size {
      line = journal[marks[at].size..marks[at + 1].size]
      expect dropped == line or not dropped.contains(line)
    }
  }
}

// A power cut can undo the moving of the seal, so it may be more than one record behind.
test "whatever the seal, a torn write after it loses only itself" (event: Event, cut: Size) {
  (journal, marks) = journal_of(sample + [event])
  start = marks[3].size
  torn = journal[..start + cut % (journal.size - start)]
  for seal in marks[..4] { expect events_in(torn, seal) == sample }
}

test "a dropped line, or another journal's seal, is noticed" {
  (journal, marks) = journal_of(sample)
  expect events_in(journal[..marks[1].size] + journal[marks[2].size..], marks[3]) fails :bad_line(2)
  expect events_in(journal, Mark { ..marks[2], checksum: 7 }) fails :bad_seal
}

test "a record from a later version isn't taken for a torn write" {
  body = `{"at":"2027-01-09T00:00:00Z","boot":"b","user":1,"event":"taste"}`
  journal = "{crc.crc32(0, body).hex(8)} {body}\n"
  expect events_in(journal, Mark {}) fails :unreadable_record(1)
}
