// Pasted names that have an invisible character or an unusual space.
import server/scenarios { run_command, write_file }
import ../records { Event }
import ../main { add_old_records, failure, in_kitchen, output_of, run_all, saved_journal }

fn hidden_in(noun: Str, code: Str) -> Text {
  "that {noun} name has an invisible character or an unusual space, {code}, so type it again"
}

test "a pasted name with a no-break space isn't taken for another lot" with scenarios {
  in_kitchen(() => {
    run_all(["approve 'SOY 9' --certificate C3"])
    command = each("withdraw 'SOY\u{a0}9' --reason recalled", "trace lot 'SOY\u{a0}9'")
    expect run_command(command) == failure(1, hidden_in("lot", "U+00A0"))
  })
}

// Every operand that's a name, as a ?, with the kind of thing that it names.
const name_operands: List<(Text, Text)> = [
  ("start ? K2", "batch"),
  ("start B ?", "kettle"),
  ("scan ? soy", "batch"),
  ("scan A ?", "lot"),
  ("station ?", "batch"),
  ("transfer ? A", "batch"),
  ("transfer A ?", "batch"),
  ("clean ?", "kettle"),
  ("finish ?", "batch"),
  ("cancel ? --reason R", "batch"),
  ("fill ? J1", "batch"),
  ("fill A J1 ?", "jar"),
  ("trace jar ?", "jar"),
  ("trace batch ?", "batch"),
  ("trace lot ?", "lot"),
  ("add-kettle ?", "kettle"),
  ("approve ? --certificate C", "lot"),
  ("withdraw ? --reason R", "lot"),
  ("late pour ? soy --before 2 --reason R", "batch"),
  ("late pour A ? --before 2 --reason R", "lot"),
  ("late transfer ? A --before 2 --reason R", "batch"),
  ("late transfer A ? --before 2 --reason R", "batch"),
  ("late clean ? --before 2 --reason R", "kettle"),
  ("release ?", "batch"),
  ("discard ? --reason R", "batch"),
]

test "every command refuses a hidden character, unless that kind of thing has the name"
    with scenarios {
  in_kitchen(() => {
    name = "X\u{200b}\u{a0}Y"
    run_all(["start A K1", "start OLD K2", "finish OLD"])
    (known, old_event) = each(
      ("nothing", Event.appoint(7)),
      ("lot", Event.approve(name, "C")),
      ("lot", Event.pour("A", name)),
      ("batch", Event.start(name, "K2")),
      ("kettle", Event.add_kettle(name)),
      ("jar", Event.fill("OLD", [name])),
    )

    add_old_records([old_event])
    for (command, noun) in name_operands {
      saved = saved_journal()
      outcome = run_command(command.replace("?", "'{name}'"))
      if noun == known {
        expect outcome.exit_code <= 1 and not outcome.stderr.contains("U+")
      } else {
        expect outcome == failure(1, hidden_in(noun, "U+200B"))
        expect saved_journal() == saved
      }
    }
  })
}

test "a hidden character is a refused line at a station, and a wrong command line stays one"
    with scenarios {
  in_kitchen(() => {
    run_all(["start A K1"])
    expect run_command(
      each("scan A 'X\u{200e}'", "scan A 'X\u{200f}'", "scan A ' X\u{a0}'")
    ).exit_code == 2

    // A byte-order mark that begins the input is no part of a name.
    outcome =
      run_command("station A", input: "\u{feff}soy\n\u{feff}soy\nOK\nsoy\u{a0}\nsoy\u{200e}\n")
    expect outcome.exit_code == 1
      and outcome.stdout.lines()[1..] == [
        "step 2: pour lot soy into batch A",
        "Saved. Go ahead, and then confirm it.",
        "unsure of step 2: pour lot soy into batch A",
        "NOT SAVED: {hidden_in("lot", "U+FEFF")}",
        "NOT SAVED: no pour is waiting for an OK",
        "NOT SAVED: {hidden_in("lot", "U+00A0")}",
        "NOT SAVED: {hidden_in("lot", "U+200E")}",
      ]
  })
}

// A journal from before `was-clean`. Its lot SOY 9 has a no-break space.
const old_journal: Str = """
  c784b12d \{"at":"2027-01-08T08:00:00Z","boot":"earlier","user":0,"event":"found"\}
  8de3bfca \{"at":"2027-01-08T08:01:00Z","boot":"earlier","user":0,"event":\{"add_kettle":"K1"\}\}
  ec87318d \{"at":"2027-01-08T08:02:00Z","boot":"earlier","user":0,"event":\{"add_kettle":"K2"\}\}
  5a4e8c4b \{"at":"2027-01-08T08:03:00Z","boot":"earlier","user":0,"event":\{"approve":["CHILLI","JAKIM 1"]\}\}
  353201b6 \{"at":"2027-01-08T08:04:00Z","boot":"earlier","user":0,"event":\{"start":["A","K1"]\}\}
  f0c30837 \{"at":"2027-01-08T08:05:00Z","boot":"earlier","user":0,"event":\{"pour":["A","WINE"]\}\}
  ced3c312 \{"at":"2027-01-08T08:06:00Z","boot":"earlier","user":0,"event":\{"confirm":2\}\}
  5a710b94 \{"at":"2027-01-08T08:07:00Z","boot":"earlier","user":0,"event":\{"finish":"A"\}\}
  c7b23469 \{"at":"2027-01-08T08:08:00Z","boot":"earlier","user":0,"event":\{"start":["OOPS","K1"]\}\}
  e1f34564 \{"at":"2027-01-08T08:09:00Z","boot":"earlier","user":0,"event":\{"rule_out":[4,"it was washed"]\}\}
  2decfa45 \{"at":"2027-01-08T08:10:00Z","boot":"earlier","user":0,"event":\{"approve":["SOY\u{a0}9","JAKIM 2"]\}\}
  2996b4b7 \{"at":"2027-01-08T08:11:00Z","boot":"earlier","user":0,"event":\{"pour":["OOPS","SOY\u{a0}9"]\}\}
  5f1a6885 \{"at":"2027-01-08T08:12:00Z","boot":"earlier","user":0,"event":\{"confirm":5\}\}

  """

test "an old journal opens, with its ruled-out start and its pasted name" with scenarios {
  in_kitchen(() => {
    write_file("books/journal", old_journal)
    write_file("books/seal", "1233 5f1a6885\n")
    expect output_of("trace lot 'SOY\u{a0}9'")
      == "lot SOY\u{a0}9: approved (JAKIM 2)\nDefinitely in:\n  batch OOPS: cooking\n"
    expect run_command("station OOPS", input: "SOY\u{a0}9\nOK\n").exit_code == 0
    run_all(["finish OOPS", "release OOPS", "withdraw 'SOY\u{a0}9' --reason recalled"])
    expect output_of("trace batch OOPS").starts_with("batch OOPS: RECALL\n")
  })
}
