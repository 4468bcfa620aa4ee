// The journal's two files, as bytes.
//
// The journal has a line for each record: a checksum, a space and JSON. Each checksum covers all
// the records so far, so a line can't be dropped or moved unnoticed. The seal says how much of the
// journal is known to be on the disk. It's what tells a write that a power cut tore, which nobody
// was told had been saved, from damage to a record that a cook acted on.
import crc
import json
import ./records { Record }

// The end of a record in the journal.
pub data Mark { size: Size = 0, checksum: u32 = 0 }

pub type Damage = bad_seal | bad_line(number: Int) | unreadable_record(number: Int)

pub fn Damage.message(self) -> Text {
  match self {
    :bad_seal => "its seal is missing, or doesn't match it"
    :bad_line(number) => "line {number} is missing or has been changed"
    :unreadable_record(number) => "line {number} isn't a record that this version accepts"
  }
}

pub fn Mark.seal(self) -> Text { "{@size} {@checksum.hex(8)}\n" }

pub fn parse_seal(seal: [u8]) -> Mark? {
  (size, rest) = (try seal.strip_suffix("\n")).cut(' ')
  Mark {
    size: try Size.of(try size.parse_digits(10)),
    checksum: try u32.of(try (try rest).parse_digits(16)),
  }
}

// Returns the line for a record that follows this mark, and the mark at its end.
pub fn Mark.next_line(self, record: Record) -> (Text, Mark) {
  body = json.encode(record)
  checksum = crc.crc32(@checksum, body)
  line = "{checksum.hex(8)} {body}\n"
  end = Mark { size: @size + line.size, checksum }
  (line, end)
}

// Passes on each record with its line number, and returns the end of the last one. Whole records
// count even past the seal, and one torn write may follow them there.
pub fn read_records<E>(journal: [u8], seal: Mark, visit: fn(Int, Record) fails E | Damage) -> Mark {
  var end = Mark {}, number = 1, has_met_seal = seal == end
  while whole_line(journal[end.size..], end.checksum) is some((body, size, checksum)) {
    visit(number, json.decode_saved<Record>(body) catch _ { fail Damage.unreadable_record(number) })
    end = Mark { size: end.size + size, checksum }
    number += 1
    if end == seal { has_met_seal = true }
  }

  if end.size < seal.size or begins_another_record(journal[end.size..]) {
    fail Damage.bad_line(number)
  }

  if not has_met_seal { fail Damage.bad_seal }
  end
}

// Whether a record begins anywhere but at the start of these bytes. One is only begun once those
// before it are on the disk, so then they aren't a torn write, even if the seal is out of date.
fn begins_another_record(bytes: [u8]) -> Bool {
  past_first_brace = min("00000000 \{".size, bytes.size)
  bytes[past_first_brace..].contains(`{"at":`)  // In a name, those quotes would be escaped.
}

// Returns the first line's JSON, size and checksum, if it's intact.
fn whole_line(bytes: [u8], checksum_before: u32) -> ([u8], Size, u32)? {
  line = bytes[..try bytes.find('\n')]
  (digits, rest) = line.cut(' ')
  body = try rest
  checksum = crc.crc32(checksum_before, body)
  if digits != checksum.hex(8).bytes { return none }
  (body, line.size + 1, checksum)
}
