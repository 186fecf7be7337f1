// These tests run the real main on a simulated machine, where waiting takes no time.
import json
import sim
import tasks
import extra/tui
import server/scenarios {
  HostProcess, becomes_true, main_host, read_file, run_command, start_command, write_file,
}
import ./interview { Interview }
import ./samples

const escape = "\x1b"

fn screen(program: HostProcess) -> Text {
  var pane = tui.Pane.new(80, 24, 0)
  _ = pane.push(program.terminal_output().bytes)
  pane.frame(0).text()
}

// Types the keys, and waits for the screen to show the text.
fn press(program: HostProcess, keys: Str, expected: Str) {
  program.type_text(keys)
  expect becomes_true(5s, () => screen(program).contains(expected))
}

fn start(expected: Str, path: Str = "sok.json") -> HostProcess {
  program = start_command(path, has_terminal: true)
  press(program, "", expected)
  program
}

fn saved_text(path: Str, field: Str) -> Text? {
  saved = json.parse(try read_file(path)) catch _ { panic("the file is damaged") }
  saved.at("household").at(field).as_text()
}

fn saved_name() -> Text? { saved_text("sok.json", "name") }

test "the interview in README.md prints the lean months that it shows" with scenarios {
  scenarios.run(main, autostart: false, () => {
    program = start("Who is the head")
    press(program, "Sok\r{escape}", "Sok · 5 people")
    press(program, "arWet rice\r\r\r\rnov\r40\r30\r", "still in store")
    press(program, "\r34\r\r8\r1100r/kg\r{escape}", "40 sacks once, Nov")
    press(program, "ae\r\r\r\r\r11\r", "11 cans a day")
    press(program, "atWages\r4dec-may\r$100\r$80\r{escape}", "$100 a month, Dec-May")
    press(program, "asFood\r1\r7000r\r{escape}", "7,000r a day")
    press(program, "c", "[ ] Wet rice: 2,100 kg is sold")
    press(program, "\rA brother gave two sacks\r{escape}", "No open questions")
    program.type_text("c{escape}q")
    expect program.wait_for_exit(5s) == 0
    expect run_command("sok.json --summary").stdout.starts_with("""
      Sok · 5 people · $1 = 4,000r

      Lean months
      Normal year: Jun-Oct
        To save or borrow: 1,071,000r ($268), to cover Jun-Oct
        The year ends 285,000r ($71) ahead
      Poor year: Jun-Nov
        To save or borrow: 1,390,375r ($348), to cover Jun-Nov
        Rice is short by 43.75 kg, in Oct
        The year ends 744,375r ($186) behind
      """)
  })
}

test "an interview is saved at the end, and carries on from there" with scenarios {
  scenarios.run(main, autostart: false, () => {
    first = start("Who is the head")
    first.type_text("Sok\r{escape}q")
    expect first.wait_for_exit(5s) == 0 and saved_name() == "Sok"
    _ = start("Sok · 5 people")
  })
}

test "loans and savings are the same after quitting and reopening" with scenarios {
  scenarios.run(main, autostart: false, () => {
    write_file("sok.json", interview_file.encode(Interview(samples.working_family(none))))
    first = start("Sok · 5 people")
    press(first, "h\r\r\r\r\r\rmar\r400,000r\ralBank\r\rjun\r$300\r1.5\r6\r3", "1,308,000")
    press(first, "alBank\r2400,000r\r0\r2\r1?\rThey buy it\r{escape}c", "Closed")
    before = screen(first)
    expect before.contains("The year ends 892,000r ($223) ahead")
    first.type_text("{escape}q")
    expect first.wait_for_exit(5s) == 0

    second = start("Closed")
    press(second, "s", "Cash lasts; lowest in August, at 0r")
    expect screen(second) == before
    expect run_command("sok.json --summary").stdout.contains("Normal year: Mar-Apr, Jun-Aug")
  })
}

test "the choice of dollars lasts until she quits, and leaves the file alone" with scenarios {
  scenarios.run(main, autostart: false, () => {
    var closed = Interview(samples.working_family("200,000r"))
    for question in closed.questions() { closed.answer(question, "They're sure.") }
    expect closed.close()

    // A save would drop the blank line, so this shows even one that changes nothing else.
    contents = "\n{interview_file.encode(closed)}"
    write_file("sok.json", contents)
    first = start("7,200,000")
    press(first, "$", "1,800.00")
    press(first, "s", "Normal year, in dollars")
    press(first, "$", "Normal year, in riel")
    press(first, escape, "Riel in")
    press(first, "$", "Dollars in")
    _ = tasks.sleep(1s)
    expect screen(first).contains("Closed")
    first.type_text("q")
    expect first.wait_for_exit(5s) == 0

    (options, expected) = each(("", "7,200,000"), (" --dollars", "1,800.00"))
    second = start_command("sok.json{options}", has_terminal: true)
    press(second, "", expected)
    second.type_text("q")
    expect second.wait_for_exit(5s) == 0
    expect read_file("sok.json") == contents and files_with("") == ["sok.json"]
  })
}

test "the summary is printed in dollars only with --dollars" with scenarios {
  scenarios.run(main, autostart: false, () => {
    write_file("sok.json", interview_file.encode(Interview(samples.working_family("200,000r"))))
    printed = run_command("sok.json --summary --dollars")
    expect printed.exit_code == 0 and printed.stdout.contains("Normal year, in dollars")
    expect printed.stdout.contains("Year  2,300.00  1,950.00     350.00")
    expect not run_command("sok.json --summary").stdout.contains("dollars")
  })
}

test "an entry survives however the program is stopped" with scenarios {
  scenarios.run(main, autostart: false, () => {
    program = start("Who is the head")
    press(program, "Sok\r", "Which village")
    match each("Ctrl-C", "term", "kill") {
      "Ctrl-C" => program.type_text("\x03")
      "term" => program.signal(:term)
      else => {
        _ = tasks.sleep(1s)
        program.signal(:kill)
      }
    }

    expect program.wait_for_exit(5s) is some(code) and code != 0
    expect saved_name() == "Sok"
  })
}

test "an activity that's left untouched isn't saved when the program is stopped" with scenarios {
  scenarios.run(main, autostart: false, () => {
    program = start("Who is the head")
    press(program, "Sok\r{escape}at", "What does the family call it?")
    program.type_text("\x03")
    expect program.wait_for_exit(5s) == 130 and saved_name() == "Sok"
    expect not run_command("sok.json --summary").stdout.contains("Takings")
  })
}

test "an entry is saved within a quarter of a second, whatever is done next" with scenarios {
  scenarios.run(main, autostart: false, () => {
    program = start("Who is the head")
    program.type_text("Sok\r")

    // She waits, goes on typing, or has a dialog open.
    for key in each(["", "", ""], ["K", "o", "h"], ["\x1b", "a", ""]) {
      program.type_text(key)
      _ = tasks.sleep(85ms)
    }

    expect saved_name() == "Sok"
  })
}

test "a file that another program changes is kept, and the interview is copied" with scenarios {
  scenarios.run(main, autostart: false, () => {
    program = start("Who is the head")
    program.type_text("Sok\r")
    expect becomes_true(5s, () => saved_name() == "Sok")
    theirs = each(`{"household":{"name":"Dara"}}`, "shopping list", "")
    write_file("sok.json", theirs)
    press(program, "Takeo\r", "Another program has changed the file, so this is saved in sok.copy1")
    program.type_text(each("{escape}q", "\x03"))
    expect program.wait_for_exit(9s) == 1 and read_file("sok.json") == theirs
    expect saved_text("sok.copy1.json", "village") == "Takeo"
    expect program.stderr().contains("the interview is saved in ./sok.copy1.json")
    expect not program.terminal_output().contains(`"village"`)
  })
}

// Starts on a saved interview, which another program then changes.
fn start_and_interfere() -> HostProcess {
  write_file("sok.json", `{"household":{"name":"Sok"}}`)
  program = start("Sok · 5 people")
  write_file("sok.json", "Their work")
  program
}

test "there's no copy of an interview that's only looked at" with scenarios {
  scenarios.run(main, autostart: false, () => {
    program = start_and_interfere()
    _ = tasks.sleep(1s)
    program.type_text("q")
    expect program.wait_for_exit(9s) == 0 and read_file("sok.copy1.json") is none
  })
}

test "an earlier run's copy is left alone, even if it's just the same" with scenarios {
  scenarios.run(main, autostart: false, () => {
    (first, second) = (start_and_interfere(), start_and_interfere())
    for program in [first, second] { program.type_text("hDara\r") }
    _ = tasks.sleep(1s)
    second.type_text("Takeo\r")
    _ = tasks.sleep(1s)
    expect files_with("Dara").size == 2 and files_with("Takeo").size == 1
  })
}

test "nothing is left on the disk but the interview and its copies" with scenarios {
  scenarios.run(main, autostart: false, () => {
    write_file("dara.json", "Another family")
    program = start_and_interfere()
    press(program, "hDara\r", "sok.copy1.json")
    program.type_text("{escape}q")
    expect program.wait_for_exit(9s) == 1 and read_file("dara.json") == "Another family"
    expect files_with("").sorted() == ["dara.json", "sok.copy1.json", "sok.json"]
  })
}

test "a copy that's removed is saved again" with scenarios {
  scenarios.run(main, autostart: false, () => {
    program = start_and_interfere()
    press(program, "hDara\r", "sok.copy1.json")
    scenarios.remove_file("sok.copy1.json")
    program.type_text("{escape}q")
    expect program.wait_for_exit(9s) == 1 and saved_text("sok.copy1.json", "name") == "Dara"
  })
}

fn start_with_medicine(path: Str = "sok.json") -> HostProcess {
  write_file(path, `{"household":{"name":"Sok"}}`)
  program = start("Sok · 5 people", path)
  press(program, "asMedicine\r4\r20,000r\r{escape}", "quit")
  _ = tasks.sleep(1s)
  program
}

test "a file that's removed after it was saved is saved again" with scenarios {
  scenarios.run(main, autostart: false, () => {
    program = start_with_medicine()
    saved = read_file("sok.json")
    scenarios.remove_file("sok.json")
    if each("quit", "wait") == "quit" {
      program.type_text("q")
      expect program.wait_for_exit(9s) == 0
    } else {
      _ = tasks.sleep(2s)
      program.signal(each(:hup, :kill))
      expect program.wait_for_exit(9s) is not none
    }

    expect read_file("sok.json") == saved and files_with("Medicine") == ["sok.json"]
  })
}

test "a removed file that can't be saved again is shown, and printed at the end" with scenarios {
  scenarios.run(main, autostart: false, () => {
    program = start_with_medicine()
    scenarios.remove_file("sok.json")
    if each("full disk", "folder") == "folder" {
      write_file("sok.json/notes", "A folder has taken its name.")
    } else {
      main_host().edit_disk(disk => disk.free_bytes = 0)
    }

    press(program, "", "Not saved")
    program.type_text("q")
    expect program.wait_for_exit(9s) == 1
    expect program.terminal_output().contains(`"name": "Medicine"`)
  })
}

test "a folder that's removed isn't made again, and the interview is printed at the end"
    with scenarios {
  scenarios.run(main, autostart: false, () => {
    program = start_with_medicine("takeo/sok.json")
    expect files_with("Medicine") == ["takeo/sok.json"]
    scenarios.remove_file("takeo/sok.json")
    main_host().edit_disk(disk => expect disk.folders.swap_remove("takeo") is not none)
    press(program, "", "Not saved")
    program.type_text("q")
    expect program.wait_for_exit(9s) == 1
    expect program.terminal_output().contains(`"name": "Medicine"`)
    expect files_with("") == []
    main_host().edit_disk(disk => expect not disk.is_folder("takeo"))
  })
}

test "a file that another program puts in place of a removed one is never overwritten"
    with scenarios {
  scenarios.run(main, autostart: false, () => {
    program = start_with_medicine()
    scenarios.remove_file("sok.json")
    operation = each(1..=40)
    (_, interruption) = sim.pause_at_file_operation(
      operation,
      1m,
      () => {
        program.type_text("q")
        program.wait_for_exit(2m)
      },
      _ => write_file("sok.json", "Their work"),
    )

    if operation == 40 { expect interruption is none }  // So no operation was left out.
    if interruption is not none { expect read_file("sok.json") == "Their work" }
  })
}

test "an interview that's only looked at stays removed" with scenarios {
  scenarios.run(main, autostart: false, () => {
    write_file("sok.json", `{"household":{"name":"Sok"}}`)
    program = start("Sok · 5 people")
    scenarios.remove_file("sok.json")
    _ = tasks.sleep(each(0s, 2s))
    program.type_text("q")
    expect program.wait_for_exit(9s) == 0 and files_with("") == []
  })
}

test "a copy that can't be saved is tried again, and printed at the end" with scenarios {
  scenarios.run(main, autostart: false, () => {
    program = start_and_interfere()
    main_host().edit_disk(disk => disk.free_bytes = 0)
    press(program, "hDara\r", "Not saved: another program has changed the file")
    _ = tasks.sleep(1s)
    expect screen(program).contains("Not saved: another program has changed the file")
    has_room = each(false, true)
    if has_room { main_host().edit_disk(disk => disk.free_bytes = 1 << 20) }
    program.type_text("{escape}q")
    expect program.wait_for_exit(9s) == 1 and read_file("sok.json") == "Their work"
    expect program.terminal_output().contains(`"name": "Dara"`) != has_room
    expect files_with("Dara") == if has_room { ["sok.copy1.json"] } else { [] }
  })
}

test "a crash, a power cut or a failing disk never damages a copy, or others' files"
    with scenarios {
  scenarios.run(main, autostart: false, () => {
    write_file("sok.copy1.json", "An earlier copy")
    program = start_and_interfere()
    simulate(() => {
      program.type_text("hDara\r")
      _ = tasks.sleep(1s)
      program.type_text("{escape}q")
      expect program.wait_for_exit(1m) is some(code) and code != 0
    })

    expect read_file("sok.json") == "Their work"
    expect read_file("sok.copy1.json") == "An earlier copy"

    // A panic just after a copy is made undoes the knowledge of it, so there can be more than one.
    for number in 2..9 {
      path = "sok.copy{number}.json"
      saved = saved_text(path, "name")
      expect saved == "Dara"
        or (saved is none and not program.stderr().contains("saved in ./{path}"))
    }
  })
}

test "work that goes on after another program changes the file outlives the terminal"
    with scenarios {
  scenarios.run(main, autostart: false, () => {
    for (name, copy_name) in [("Medicine", "sok.copy1.json"), ("Clothes", "sok.copy2.json")] {
      write_file("sok.json", `{"household":{"name":"Sok"}}`)
      program = start("Sok · 5 people")
      theirs = `{"household":{"name":"Sok","village":"Takeo"}}`
      write_file("sok.json", theirs)
      program.type_text("as{name}\r4\r20,000r\r")
      _ = tasks.sleep(1s)
      shown = screen(program)
      program.signal(:hup)
      expect program.wait_for_exit(9s) is not none and read_file("sok.json") == theirs
      expect run_command("{copy_name} --summary").stdout.contains(name)
      expect shown.contains(copy_name)
    }

    expect read_file("sok.copy1.json") is some(first) and not first.contains("Clothes")
  })
}

fn files_with(words: Str) -> List<Text> {
  var found = List<Text>()
  main_host().edit_disk(
    disk => for path, contents in disk.files {
      if contents.contains(words) { found.push(path) }
    }
  )

  found
}

table Place | path: Str {
  original  | "sok.json"
  first     | "sok.copy1.json"
  second    | "sok.copy2.json"
}

// The officer enters something, or another program writes or removes a file.
type Step = enter | write(Place) | remove(Place)

test "whatever others write or remove, the last entry is in a file, and theirs are untouched" (
  steps: List<Step>,
) with scenarios {
  scenarios.run(main, autostart: false, () => {
    program = start("Who is the head")
    var theirs = Map<Text, Text>(), entered = ""
    for turn, step in [Step.enter] + steps.first_items(6) {
      match step {
        :enter => {
          entered = "Sok {turn}"
          program.type_text("{escape}h{entered}\r")
        }
        :write(place) => {
          theirs[place.path] = "Their work {turn}"
          write_file(place.path, "Their work {turn}")
        }
        :remove(place) => {
          _ = theirs.swap_remove(place.path)
          scenarios.remove_file(place.path)
        }
      }

      _ = tasks.sleep(300ms)
      expect theirs.all((path, contents) => read_file(path) == contents)
      expect files_with(entered) is [path]
        and saved_text(path, "name") == entered
        and (path == "sok.json" or screen(program).contains(path))
    }
  })
}

test "a file that can't be read isn't taken for a new interview" with scenarios {
  scenarios.run(main, autostart: false, () => {
    write_file("sok.json/notes", "A folder has this name.")
    outcome = run_command("sok.json")
    expect outcome.exit_code == 1 and outcome.stderr.contains("can't read the interview")
  })
}

test "two runs on one file don't overwrite each other" with scenarios {
  scenarios.run(main, autostart: false, () => {
    (first, second) = (start("Who is the head"), start("Who is the head"))
    first.type_text("Sok\r{escape}q")
    second.type_text("Dara\r{escape}q")
    codes = (first.wait_for_exit(9s), second.wait_for_exit(9s))
    (winner, loser, copied) = if codes.0 == 0 {
      ("Sok", second, "Dara")
    } else {
      ("Dara", first, "Sok")
    }

    expect codes == (0, 1) or codes == (1, 0)
    expect saved_name() == winner and saved_text("sok.copy1.json", "name") == copied
    expect loser.stderr().contains("saved in ./sok.copy1.json")
  })
}

test "a full disk is shown until a save gets through" with scenarios {
  scenarios.run(main, autostart: false, () => {
    program = start("Who is the head")
    main_host().edit_disk(disk => disk.free_bytes = 0)
    press(program, "Sok\r", "Not saved")
    main_host().edit_disk(disk => disk.free_bytes = 1 << 20)
    expect becomes_true(5s, () => not screen(program).contains("Not saved"))
    expect saved_name() == "Sok"
  })
}

test "a file that isn't an interview is left alone" with scenarios {
  scenarios.run(main, autostart: false, () => {
    contents = each("", "shopping list", `{"household":{"rate":0}}`, `{"household":{"goats":2}}`)
    write_file("sok.json", contents)
    outcome = run_command("sok.json")
    expect outcome.exit_code == 1 and outcome.stderr.contains("doesn't hold an interview")
    expect read_file("sok.json") == contents
  })
}

test "it says so if there's no terminal" with scenarios {
  scenarios.run(main, autostart: false, () => {
    outcome = run_command("sok.json")
    expect outcome.exit_code == 1 and outcome.stderr.contains("can't use the terminal")
    expect read_file("sok.json") is none
  })
}

test "the summary is printed without a terminal" with scenarios {
  scenarios.run(main, autostart: false, () => {
    missing = run_command("sok.json --summary")
    expect missing.exit_code == 1 and missing.stderr.contains("no such interview")
    write_file("sok.json", `{"household":{"name":"Sok"}}`)
    printed = run_command("sok.json --summary")
    expect printed.exit_code == 0 and printed.stdout.starts_with("Sok · 5 people")
  })
}

test "a crash, a power cut or a failing disk never damages the file" with scenarios {
  scenarios.run(main, autostart: false, () => {
    first = start("Who is the head")
    first.type_text("Sok\r{escape}q")
    expect first.wait_for_exit(5s) == 0

    second = start("Sok · 5 people")
    var exit_code: Int? = none
    simulate(() => {
      second.type_text("hDara\r")
      _ = tasks.sleep(1s)
      second.type_text("{escape}q")
      exit_code = second.wait_for_exit(1m)
    })

    expect saved_name() == "Dara" or (saved_name() == "Sok" and exit_code != 0)
  })
}
