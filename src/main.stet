// kettle: a kitchen's batch journal. This file has the command line and the exit codes.
import cli
import io
import settings
import system
import ./journal { Trouble }
import ./kitchen { Kitchen }
import ./lines { Damage }
import ./output { OutputLost, print }
import ./receipts
import ./records { Event, Jars, Label, LateEntry, StepNumber, User, Work }
import ./refusals { Refusal }
import ./reports
import ./requests { Request }
import ./station
import ./wording

// No command writes the journal in any other way.
claim never uses files except [journal.add, files.read, io.lock, io.make_folders]

// **A cook is only told to go ahead once that very step is saved.**
claim before receipts.receipt(event, _) {
  last journal.add(_, saved) returned _ and saved.event() == event
}

// Records each ingredient before it's poured, and traces which lots reached each jar.
data Options {
  journal: cli.File?,  // the journal's folder, or else $KETTLE_JOURNAL, or else /var/lib/kettle
  command: Command,
}

type Command =
  | init  // begin a journal, with you as its supervisor
  | start(batch: Label, kettle: Label)  // begin a batch
  | scan(batch: Label, lot: Label)  // say that you're about to pour a lot
  | station(batch: Label)  // read lots from a barcode scanner, each followed by OK
  | transfer(from: Label, into: Label)  // say that you're about to split, blend or reuse a batch
  | clean(kettle: Label)  // say that you're about to clean a kettle
  | confirm(step: StepNumber)  // say that you've done it
  | unsure(step: StepNumber)  // leave a step that you can't confirm to a supervisor
  | finish(batch: Label)  // end a batch, and free its kettle
  | cancel(batch: Label, Reason)  // take back a mistaken batch (supervisor, if anything went in)
  | fill(batch: Label, jars: Jars)  // fill jars from a finished batch
  | trace(Subject)  // print what's in a jar or a batch, or where a lot went
  | holds  // print what a supervisor has to resolve
  | approved  // print the approval list
  | history  // print every record
  | add_kettle(kettle: Label)  // supervisor: declare a kettle, or any vessel that's used again
  | approve(lot: Label, Certificate)  // supervisor: put a lot on the approval list
  | withdraw(lot: Label, Reason)  // supervisor: take a lot off the approval list
  | rule_in(step: StepNumber, Reason)  // supervisor: the step happened
  | rule_out(step: StepNumber, Reason)  // supervisor: the pour, transfer or cleaning didn't happen
  | was_clean(step: StepNumber, Reason)  // supervisor: the kettle was clean at this start
  | late(LateWork)  // supervisor: enter work that was done off the record
  | release(batch: Label)  // supervisor: let a batch and its jars go
  | discard(batch: Label, Discard)  // supervisor: a batch and its jars were destroyed
  | appoint(uid: User)  // supervisor: make a Linux user a supervisor
  | dismiss(uid: User)  // supervisor: undo that

type Subject =
  | jar(jar: Label)      // print a jar's definite and possible lots
  | batch(batch: Label)  // print a batch's definite and possible lots
  | lot(lot: Label)      // print the batches and jars that a lot definitely or possibly reached

type LateWork =
  | pour(batch: Label, lot: Label, Late)      // a lot was poured into a batch
  | transfer(from: Label, into: Label, Late)  // a batch was split, blended or reused
  | clean(kettle: Label, Late)                // a kettle was cleaned

data Late {
  before: StepNumber,  // it was done just before this step
  reason: Label,
  unsure: Bool,  // it may not have been done, or not then
}

data Discard {
  reason: Label,
  jars_destroyed: Bool,  // needed if it was released with jars, which no recall will list again
}

data Certificate { certificate: Label }
data Reason { reason: Label }

Options is cli.Cli { journal as "--journal DIR", command as "COMMAND" }
Late is cli.Cli { before as "--before STEP" }

fn run(folder: Path, command: Command) {
  match command {
    :init => print(receipts.receipt(:found, journal.create(folder)))
    :start(batch, kettle) => record(folder, :start(batch, kettle))
    :scan(batch, lot) => record(folder, :pour(batch, lot))
    :station(batch) => station.run(folder, batch)
    :transfer(from, into) => record(folder, :transfer(from, into))
    :clean(kettle) => record(folder, :clean(kettle))
    :confirm(step) => record(folder, :confirm(step))
    :unsure(step) => record(folder, :unsure(step))
    :finish(batch) => record(folder, :finish(batch))
    :cancel(batch, given) => record(folder, :cancel(batch, given.reason))
    :fill(batch, jars) => record(folder, :fill(batch, jars))
    :trace(:jar(jar)) => show(folder, kitchen => reports.of_jar(kitchen, jar).text())
    :trace(:batch(batch)) => show(folder, kitchen => reports.of_batch(kitchen, batch).text())
    :trace(:lot(lot)) => show(folder, kitchen => reports.of_lot(kitchen, lot).text())
    :holds => show(folder, kitchen => reports.holds(kitchen).text())
    :approved => show(folder, reports.approval_list)
    :history => print(history(folder))
    :add_kettle(kettle) => record(folder, :add_kettle(kettle))
    :approve(lot, given) => record(folder, :approve(lot, given.certificate))
    :withdraw(lot, given) => record(folder, :withdraw(lot, given.reason))
    :rule_in(step, given) => record(folder, :rule_in(step, given.reason))
    :rule_out(step, given) => record(folder, :rule_out(step, given.reason))
    :was_clean(step, given) => record(folder, :was_clean(step, given.reason))
    :late(:pour(batch, lot, given)) => record(folder, given.event(:pour(batch, lot)))
    :late(:transfer(from, into, given)) => record(folder, given.event(:transfer(from, into)))
    :late(:clean(kettle, given)) => record(folder, given.event(:clean(kettle)))
    :release(batch) => record(folder, :release(batch))
    :discard(batch, given) if given.jars_destroyed =>
      submit(folder, :discard_with_jars(batch, given.reason))
    :discard(batch, given) => record(folder, :discard(batch, given.reason))
    :appoint(user) => record(folder, :appoint(user))
    :dismiss(user) => record(folder, :dismiss(user))
  }
}

fn Late.event(self, work: Work) -> Event {
  :late(LateEntry { work, before: @before, reason: @reason, is_unsure: @unsure })
}

fn record(folder: Path, take event: Event) { submit(folder, :plain(event)) }

fn submit(folder: Path, request: Request) {
  kitchen = journal.add(folder, request)
  print(receipts.receipt(request.event(), kitchen))
}

fn show(folder: Path, report_on: fn(Kitchen) -> Text fails Refusal) {
  reading = journal.load(folder)
  var text = report_on(reading.kitchen)
  if not reading.is_sealed {
    text += "(this counts a record that a power cut could still lose, so first check `kettle history`)\n"
  }

  print(text)
}

fn history(folder: Path) -> Text {
  var text = "", boot: Text? = none, replayed = Kitchen.new()
  is_sealed = journal.read_back(folder, edit replayed, (saved, kitchen) => {
    if boot is some(earlier) and earlier != saved.boot { text += "(the machine restarted)\n" }
    boot = saved.boot
    text += wording.history_line(saved, kitchen)
  })

  if not is_sealed {
    text += "(a power cut could still lose the last record, so don't act on it: run its command again)\n"
  }

  text
}

// Returns the exit code, for main to return.
fn print_error(exit_code: u8, message: Str) -> u8 {
  io.report(exit_code, "kettle: {system.unquoted_line(message)}")
}

fn main() -> u8 {
  options = cli.read<Options>("kettle") catch e { return cli.report(e) }
  from_environment = settings.path("KETTLE_JOURNAL") catch e { return print_error(2, "{e}") }
  folder = options.journal?.path() else from_environment else "/var/lib/kettle"
  run(folder, options.command) catch failure {
    return match failure {
      Refusal(refusal) => print_error(1, refusal.message())
      Trouble(:no_journal) =>
        print_error(3, "there's no journal in {folder.display()}: `kettle init` begins one")
      Trouble(:maybe_saved(e)) =>
        print_error(3, "{e}: this may not have been saved, so check `kettle history`")
      Damage(damage) => print_error(3, "the journal is damaged: {damage.message()}")
      io.Error(e) => print_error(3, "{e}")
      OutputLost(_) => print_error(4, "the command was carried out, but its output was lost")
    }
  }

  0
}
