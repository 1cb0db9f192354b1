// These tests run the real main on a simulated machine.
import extra/tui
import server/scenarios {
  HostProcess, becomes_true, read_file, remove_file, run_command, start_command, write_file,
}
import ./sketch { sketch }

fn screen(desk: HostProcess) -> Text {
  var pane = tui.Pane.new(80, 24, 0)
  _ = pane.push(desk.terminal_output().bytes)
  pane.frame(0).text()
}

// Types the keys, and waits for the screen to show the text.
fn press(desk: HostProcess, keys: Str, expected: Str) {
  desk.type_text(keys)
  expect becomes_true(5s, () => screen(desk).contains(expected))
}

fn start(arguments: Str) -> HostProcess {
  desk = start_command(arguments, has_terminal: true)
  press(desk, "", "q quit")
  desk
}

fn quit(desk: HostProcess) -> Int? {
  desk.type_text("q")
  desk.wait_for_exit(10s)
}

fn holds(name: Str, cords: Str) -> Bool { read_file(name) == file_format.encode(sketch(cords)) }

test "work is saved without asking, and reopens" with scenarios {
  scenarios.run(main, autostart: false, () => {
    first = start("k.json")
    press(first, "pl5dnfrayed\rv6\r", "saved")
    first.signal(:kill)

    second = start("k.json")
    for part in ["Your value: 6", "(doubted) 1 long knot of 5 turns", "Note: frayed"] {
      expect screen(second).contains(part)
    }
  })
}

test "the last key is saved however the session ends" with scenarios {
  scenarios.run(main, autostart: false, () => {
    desk = start("")
    desk.type_text("pl5")
    scenarios.wait(50ms)
    match each("q", "Ctrl-C", "SIGTERM", "SIGHUP") {
      "q" => expect quit(desk) == 0
      "Ctrl-C" => {
        desk.type_text("\x03")
        expect desk.wait_for_exit(10s) == 130
      }
      "SIGTERM" => desk.signal(:term)
      else => desk.signal(:hup)
    }

    expect desk.wait_for_exit(10s) is not none and holds("khipu.json", "5")
  })
}

test "only looking writes nothing" with scenarios {
  scenarios.run(main, autostart: false, () => {
    write_file("terse.json", `{"khipu":{}}`)
    expect quit(start("new.json")) == 0 and read_file("new.json") is none
    expect quit(start("terse.json")) == 0 and read_file("terse.json") == `{"khipu":{}}`
  })
}

test "a file that isn't a khipu is left alone" with scenarios {
  scenarios.run(main, autostart: false, () => {
    write_file("list.txt", "shopping list")
    outcome = run_command("list.txt", has_terminal: true)
    expect outcome.exit_code == 1 and read_file("list.txt") == "shopping list"
  })
}

test "two desks on one file lose neither one's work" with scenarios {
  scenarios.run(main, autostart: false, () => {
    write_file("rescued-khipu-1.json", "older")
    (first, second) = (start("k.json"), start("k.json"))
    first.type_text("pl5")
    second.type_text("pl7")
    expect becomes_true(5s, () => (screen(first) + screen(second)).contains("NOT SAVED: another"))

    expect [quit(first), quit(second)] is [some(0), some(1)] | [some(1), some(0)]
    expect (holds("k.json", "5") and holds("rescued-khipu-2.json", "7"))
      or (holds("k.json", "7") and holds("rescued-khipu-2.json", "5"))
    expect read_file("rescued-khipu-1.json") == "older"
  })
}

test "a failed save is shown, and tried again" with scenarios {
  scenarios.run(main, autostart: false, () => {
    desk = start("k.json")
    press(desk, "pl5", "saved")
    scenarios.set_disk_fault(:full)
    press(desk, "pl7", "NOT SAVED")
    expect holds("k.json", "5")

    scenarios.set_disk_fault(:ok)
    expect becomes_true(5s, () => not screen(desk).contains("NOT SAVED"))
    expect holds("k.json", "5 7")
  })
}

test "work that no file can take is printed" with scenarios {
  scenarios.run(main, autostart: false, () => {
    desk = start("k.json")
    scenarios.set_disk_fault(:full)
    press(desk, "pl7", "NOT SAVED")
    expect quit(desk) == 1 and desk.terminal_output().contains(`"long": 7`)
  })
}

test "the sample is still labeled after it's retitled and reopened" with scenarios {
  scenarios.run(main, autostart: false, () => {
    first = start("--sample")
    press(first, "T\x15{"A real one ".repeat(9)}\r", "saved")
    expect quit(first) == 0

    shown = screen(start(each("--sample", "invented-sample.json")))
    expect shown.contains("INVENTED SAMPLE") and shown.contains("A real one")
  })
}

test "the sample doesn't replace a real khipu" with scenarios {
  scenarios.run(main, autostart: false, () => {
    cords = each("5", "")
    write_file("k.json", file_format.encode(sketch(cords)))
    expect run_command("--sample k.json", has_terminal: true).exit_code == 1
      and holds("k.json", cords)
    expect not screen(start("k.json")).contains("INVENTED")
  })
}

test "it says so if there's no terminal" with scenarios {
  scenarios.run(main, autostart: false, () => {
    outcome = run_command("")
    expect outcome.exit_code == 1 and outcome.stderr.contains("can't use the terminal")
  })
}

test "a wrong option is refused" with scenarios {
  scenarios.run(main, autostart: false, () => {
    expect run_command("--simple", has_terminal: true).exit_code == 2
  })
}

test "a rescued sample is still labeled" with scenarios {
  scenarios.run(main, autostart: false, () => {
    desk = start("--sample")
    write_file("invented-sample.json", "someone else's")
    press(desk, "s", "NOT SAVED")
    expect quit(desk) == 1 and read_file("invented-sample.json") == "someone else's"
    expect screen(start("rescued-khipu-1.json")).contains("INVENTED SAMPLE")
  })
}

test "an undo is saved too, even back to how the file was opened" with scenarios {
  scenarios.run(main, autostart: false, () => {
    write_file("k.json", file_format.encode(sketch("5")))
    desk = start("k.json")
    desk.type_text("pl7")
    expect becomes_true(5s, () => holds("k.json", "5 7"))
    desk.type_text("uu")
    expect becomes_true(5s, () => holds("k.json", "5"))
  })
}

test "work that another program replaces after the last change isn't lost" with scenarios {
  scenarios.run(main, autostart: false, () => {
    desk = start("k.json")
    press(desk, "pl5", "saved")
    write_file("k.json", file_format.encode(sketch("7")))
    if each(true, false) { press(desk, "", "NOT SAVED: another") }

    expect quit(desk) == 1
    expect holds("k.json", "7") and holds("rescued-khipu-1.json", "5")
  })
}

type Event = add_cord | other_saves | other_empties | other_deletes | pause

test "whatever happens to the file, the work ends up on disk and the screen is honest" (
  events: List<Event>,
) with scenarios {
  scenarios.run(main, autostart: false, () => {
    desk = start("k.json")
    desk.type_text("pl5")

    // `theirs` is what another program has left in the file.
    var cords = "5", theirs: Text? = none
    for event in events.first_items(6) {
      match event {
        :add_cord => {
          desk.type_text("pl5")
          cords.add(" 5")
        }
        :other_saves | :other_empties => {
          contents = if event is :other_saves { file_format.encode(sketch("7")) } else { "" }
          write_file("k.json", contents)
          theirs = contents
        }
        :other_deletes => {
          remove_file("k.json")
          theirs = none
        }
        :pause => {
          scenarios.wait(3s)
          expect screen(desk).contains("NOT SAVED") == (theirs is not none)
          expect screen(desk).contains("saved") == holds("k.json", cords)
        }
      }
    }

    if theirs is none {
      expect quit(desk) == 0 and holds("k.json", cords)
      expect read_file("rescued-khipu-1.json") is none
    } else {
      expect quit(desk) == 1 and holds("rescued-khipu-1.json", cords)
      expect read_file("k.json") == theirs
    }
  })
}

test "a desk that only looks doesn't mind what happens to its file" with scenarios {
  scenarios.run(main, autostart: false, () => {
    write_file("k.json", file_format.encode(sketch("5")))
    desk = start("k.json")
    if each(true, false) { write_file("k.json", "someone else's") } else { remove_file("k.json") }
    left = read_file("k.json")
    scenarios.wait(3s)

    expect not screen(desk).contains("NOT SAVED") and quit(desk) == 0
    expect read_file("k.json") == left and read_file("rescued-khipu-1.json") is none
  })
}
