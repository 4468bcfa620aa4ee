// A journal that's been damaged, which no command may believe or write over.
import server/scenarios { read_file, remove_file, run_command, write_file }
import ../main { add_old_records, failure, in_kitchen, run_all, saved_journal, saved_seal }

test "a damaged journal is neither believed nor written over" with scenarios {
  in_kitchen(() => {
    whole = saved_journal()
    var problem = "line 5 is missing or has been changed"
    match each(0..5) {
      0 => write_file("books/journal", whole.replace("soy", "soi"))
      1 => write_file("books/journal", whole.lines()[..4].join("\n") + "\n")
      2 => {
        remove_file("books/journal")
        problem = "line 1 is missing or has been changed"
      }
      kind => {
        if kind == 3 { remove_file("books/seal") } else { write_file("books/seal", "") }
        problem = "its seal is missing, or doesn't match it"
      }
    }

    damaged = read_file("books/journal")
    for command in ["history", "approved", "start A K1", "init"] {
      expect run_command(command) == failure(3, "the journal is damaged: {problem}")
    }

    expect read_file("books/journal") == damaged
  })
}

test "a seal that's out of date doesn't turn damage into a torn write" with scenarios {
  in_kitchen(() => {
    run_all(["start A K1"])
    old_seal = saved_seal()
    run_all(["scan A chilli", "confirm 2", "scan A wine", "confirm 3"])
    whole = saved_journal()
    damaged = whole.replace(`"A","chilli"`, `"A","chilly"`)
    write_file("books/journal", damaged)
    write_file("books/seal", old_seal)
    for command in ["holds", "finish A"] {
      expect run_command(command)
        == failure(3, "the journal is damaged: line 7 is missing or has been changed")
    }

    expect read_file("books/journal") == damaged
  })
}

test "a record that breaks the kitchen's rules isn't passed over" with scenarios {
  in_kitchen(() => {
    old_seal = saved_seal()
    add_old_records([:approve("wine", "C3")], user: 7)  // who isn't a supervisor
    if each(true, false) { write_file("books/seal", old_seal) }
    for command in ["approved", "start A K1"] {
      expect run_command(command)
        == failure(3, "the journal is damaged: line 6 isn't a record that this version accepts")
    }
  })
}

test "a folder that has lost both files isn't taken for a kitchen with nothing held"
    with scenarios {
  in_kitchen(() => {
    for name in ["journal", "seal"] { remove_file("books/{name}") }
    expect run_command(each("holds", "history", "start A K1"))
      == failure(3, "there's no journal in books: `kettle init` begins one")
  })
}
