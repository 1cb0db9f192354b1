// These tests run the real main on a simulated machine.
import extra/tui
import server/scenarios {
  HostProcess, becomes_true, read_file, remove_file, run_command, start_command, write_file,
}
import ./key_codes { clear_line, ctrl_c, end, escape, home, page_down, page_up, right, up }
import ./palette { Dye }
import ./sitting { judged_twice }
import ./sketch { sketch }

fn frame(desk: HostProcess) -> tui.Frame {
  var pane = tui.Pane.new(80, 24, 0)
  _ = pane.push(desk.terminal_output().bytes)
  pane.frame(0)
}

fn screen(desk: HostProcess) -> Text { frame(desk).text() }

// Types the keys, and waits for the screen to show the text.
fn press(desk: HostProcess, keys: Str, expected: Str) {
  desk.type_text(keys)
  expect becomes_true(5s, () => screen(desk).contains(expected))
}

fn start(arguments: Str) -> HostProcess {
  desk = start_command(arguments, has_terminal: true)
  press(desk, "", "q quit")
  desk
}

fn quit(desk: HostProcess) -> Int? {
  desk.type_text("q")
  desk.wait_for_exit(10s)
}

fn holds(name: Str, cords: Str) -> Bool { read_file(name) == file_format.encode(sketch(cords)) }

// Gives Esc time to be read by itself.
fn go_back(desk: HostProcess) {
  desk.type_text(escape)
  scenarios.wait(100ms)
}

// ---- Starting and quitting ----

test "it says so if there's no terminal" with scenarios {
  scenarios.run(main, autostart: false, () => {
    outcome = run_command("")
    expect outcome.exit_code == 1 and outcome.stderr.contains("can't use the terminal")
  })
}

test "a wrong option is refused" with scenarios {
  scenarios.run(main, autostart: false, () => {
    expect run_command("--simple", has_terminal: true).exit_code == 2
  })
}

test "a file that isn't a khipu is left alone" with scenarios {
  scenarios.run(main, autostart: false, () => {
    write_file("list.txt", "shopping list")
    outcome = run_command("list.txt", has_terminal: true)
    expect outcome.exit_code == 1 and read_file("list.txt") == "shopping list"
  })
}

test "q only closes the help or a sum's terms, but quits from the judged sums" with scenarios {
  scenarios.run(main, autostart: false, () => {
    write_file("k.json", file_format.encode(sketch("50 20 30")))
    desk = start("k.json")
    press(desk, "?", "Help")
    press(desk, "q", "p pendant")
    press(desk, "f", "n next")
    for (opening, closing) in [("\r", "q"), ("\r", "?"), ("?", "?")] {
      press(desk, opening, "↑↓ scroll")
      press(desk, closing, "n next")
      expect screen(desk).contains("Possible sum 1 of 1")
    }

    press(desk, "K", "Nothing is judged")
    expect quit(desk) == 0
  })
}

// ---- Saving ----

test "work is saved without asking, and reopens" with scenarios {
  scenarios.run(main, autostart: false, () => {
    first = start("k.json")
    press(first, "pl5dnfrayed\rv6\r", "saved")
    first.signal(:kill)

    second = start("k.json")
    for part in ["Your value: 6", "(doubted) 1 long knot of 5 turns", "Note: frayed"] {
      expect screen(second).contains(part)
    }
  })
}

test "a note's line break is shown as ↵, and saved as it was typed" with scenarios {
  scenarios.run(main, autostart: false, () => {
    desk = start("k.json")
    press(desk, "pnone\ntwo\rTUR 1\rNworn\nold\r", "saved")
    expect screen(desk).contains("Note: one ↵ two") and screen(desk).starts_with("UR 1  worn ↵ old")

    saved = read_file("k.json") else panic("it was saved")
    expect file_format.decode(saved).note == "worn\nold" and not saved.contains("↵")
  })
}

test "the last key is saved however the session ends" with scenarios {
  scenarios.run(main, autostart: false, () => {
    desk = start("")
    desk.type_text("pl5")
    scenarios.wait(50ms)
    match each("q", "Ctrl-C", "SIGTERM", "SIGHUP") {
      "q" => expect quit(desk) == 0
      "Ctrl-C" => {
        desk.type_text(ctrl_c)
        expect desk.wait_for_exit(10s) == 130
      }
      "SIGTERM" => desk.signal(:term)
      else => desk.signal(:hup)
    }

    expect desk.wait_for_exit(10s) is not none and holds("khipu.json", "5")
  })
}

test "a signal doesn't cut a slow save short" with scenarios {
  scenarios.run(main, autostart: false, () => {
    desk = start("k.json")
    is_replaced = each(false, true)
    if is_replaced { write_file("k.json", "someone else's") }
    scenarios.set_disk_fault(:slow(100ms))

    // The signal comes before or during the timer's save, or during the one on quitting.
    desk.type_text(each("pl5", "pl5q"))
    scenarios.wait(50ms + 100ms * each(0..5))
    desk.signal(:term)
    expect desk.wait_for_exit(10s) is not none
    expect holds(if is_replaced { "rescued-khipu-1.json" } else { "k.json" }, "5")
    expect read_file("rescued-khipu-2.json") is none
  })
}

test "an undo is saved too, even back to how the file was opened" with scenarios {
  scenarios.run(main, autostart: false, () => {
    write_file("k.json", file_format.encode(sketch("5")))
    desk = start("k.json")
    desk.type_text("pl7")
    expect becomes_true(5s, () => holds("k.json", "5 7"))
    desk.type_text("uu")
    expect becomes_true(5s, () => holds("k.json", "5"))
  })
}

test "moved cords are saved, and the sample is still labeled" with scenarios {
  scenarios.run(main, autostart: false, () => {
    first = start("--sample")
    press(first, "{right.repeat(14)}{up}>>", "P13 · blue")
    expect quit(first) == 0

    saved = file_format.decode(read_file("invented-sample.json") else panic("it was saved"))
    was = sample.invented().cords
    expect saved.cords == was[..14] + [was[15], was[16], was[14]]
    second = start("--sample")
    press(second, end, "P13 · blue")
    expect screen(second).contains("INVENTED SAMPLE")
  })
}

test "only looking writes nothing" with scenarios {
  scenarios.run(main, autostart: false, () => {
    write_file("terse.json", `{"khipu":{}}`)
    expect quit(start("new.json")) == 0 and read_file("new.json") is none
    expect quit(start("terse.json")) == 0 and read_file("terse.json") == `{"khipu":{}}`
  })
}

test "paging through the sample stops at each end, and makes no file" with scenarios {
  scenarios.run(main, autostart: false, () => {
    desk = start("--sample")
    press(desk, "", " P1 · ")
    for (key, label) in [
      (page_down, "P7"),
      (page_down, "P13"),
      (page_up, "P3s3"),
      (page_up, "P1"),
    ] {
      press(desk, key, " {label} · ")
    }

    expect quit(desk) == 0 and read_file("invented-sample.json") is none
  })
}

test "a refused move makes no file" with scenarios {
  scenarios.run(main, autostart: false, () => {
    desk = start("--sample")
    press(desk, "<", "no neighbor on its left")
    press(desk, "{end}>", "no neighbor on its right")
    expect quit(desk) == 0 and read_file("invented-sample.json") is none
  })
}

// ---- When a save fails, or another program changes the file ----

test "a failed save is shown, and tried again" with scenarios {
  scenarios.run(main, autostart: false, () => {
    desk = start("k.json")
    press(desk, "pl5", "saved")
    scenarios.set_disk_fault(:full)
    press(desk, "pl7", "NOT SAVED")
    expect holds("k.json", "5")

    scenarios.set_disk_fault(:ok)
    expect becomes_true(5s, () => not screen(desk).contains("NOT SAVED"))
    expect holds("k.json", "5 7")
  })
}

test "work that no file can take is printed" with scenarios {
  scenarios.run(main, autostart: false, () => {
    desk = start("k.json")
    scenarios.set_disk_fault(:full)
    press(desk, "pl7", "NOT SAVED")
    expect quit(desk) == 1 and desk.terminal_output().contains(`"long": 7`)
  })
}

test "two desks on one file lose neither one's work" with scenarios {
  scenarios.run(main, autostart: false, () => {
    write_file("rescued-khipu-1.json", "older")
    (first, second) = (start("k.json"), start("k.json"))
    first.type_text("pl5")
    second.type_text("pl7")
    expect becomes_true(5s, () => (screen(first) + screen(second)).contains("NOT SAVED: another"))

    expect [quit(first), quit(second)] is [some(0), some(1)] | [some(1), some(0)]
    expect (holds("k.json", "5") and holds("rescued-khipu-2.json", "7"))
      or (holds("k.json", "7") and holds("rescued-khipu-2.json", "5"))
    expect read_file("rescued-khipu-1.json") == "older"
  })
}

test "work that another program replaces after the last change isn't lost" with scenarios {
  scenarios.run(main, autostart: false, () => {
    desk = start("k.json")
    press(desk, "pl5", "saved")
    write_file("k.json", file_format.encode(sketch("7")))
    if each(true, false) { press(desk, "", "NOT SAVED: another") }

    expect quit(desk) == 1
    expect holds("k.json", "7") and holds("rescued-khipu-1.json", "5")
  })
}

type Event = add_cord | other_saves | other_empties | other_deletes | pause

test "whatever happens to the file, the work ends up on disk and the screen is honest" (
  events: List<Event>,
) with scenarios {
  scenarios.run(main, autostart: false, () => {
    desk = start("k.json")
    desk.type_text("pl5")

    // `theirs` is what another program has left in the file.
    var cords = "5", theirs: Text? = none
    for event in events.first_items(6) {
      match event {
        :add_cord => {
          desk.type_text("pl5")
          cords.add(" 5")
        }
        :other_saves | :other_empties => {
          contents = if event is :other_saves { file_format.encode(sketch("7")) } else { "" }
          write_file("k.json", contents)
          theirs = contents
        }
        :other_deletes => {
          remove_file("k.json")
          theirs = none
        }
        :pause => {
          scenarios.wait(3s)
          expect screen(desk).contains("NOT SAVED") == (theirs is not none)
          expect screen(desk).contains("saved") == holds("k.json", cords)
        }
      }
    }

    if theirs is none {
      expect quit(desk) == 0 and holds("k.json", cords)
      expect read_file("rescued-khipu-1.json") is none
    } else {
      expect quit(desk) == 1 and holds("rescued-khipu-1.json", cords)
      expect read_file("k.json") == theirs
    }
  })
}

test "a desk that only looks doesn't mind what happens to its file" with scenarios {
  scenarios.run(main, autostart: false, () => {
    write_file("k.json", file_format.encode(sketch("5")))
    desk = start("k.json")
    if each(true, false) { write_file("k.json", "someone else's") } else { remove_file("k.json") }
    left = read_file("k.json")
    scenarios.wait(3s)

    expect not screen(desk).contains("NOT SAVED") and quit(desk) == 0
    expect read_file("k.json") == left and read_file("rescued-khipu-1.json") is none
  })
}

// ---- The sample ----

test "the sample is still labeled after it's retitled and reopened" with scenarios {
  scenarios.run(main, autostart: false, () => {
    first = start("--sample")
    press(first, "T{clear_line}{"A real one ".repeat(9)}\r", "saved")
    expect quit(first) == 0

    shown = screen(start(each("--sample", "invented-sample.json")))
    expect shown.contains("INVENTED SAMPLE") and shown.contains("A real one")
  })
}

test "the sample doesn't replace a real khipu" with scenarios {
  scenarios.run(main, autostart: false, () => {
    cords = each("5", "")
    write_file("k.json", file_format.encode(sketch(cords)))
    expect run_command("--sample k.json", has_terminal: true).exit_code == 1
      and holds("k.json", cords)
    expect not screen(start("k.json")).contains("INVENTED")
  })
}

test "a rescued sample is still labeled" with scenarios {
  scenarios.run(main, autostart: false, () => {
    desk = start("--sample")
    write_file("invented-sample.json", "someone else's")
    press(desk, "s", "NOT SAVED")
    expect quit(desk) == 1 and read_file("invented-sample.json") == "someone else's"
    expect screen(start("rescued-khipu-1.json")).contains("INVENTED SAMPLE")
  })
}

// ---- Verdicts in the file ----

fn start_judged_twice() -> HostProcess {
  write_file("k.json", file_format.encode(sketch("50 20 30 7 50")))
  desk = start("k.json")
  press(desk, "Fkmsame color\rnj", "rejected")
  go_back(desk)
  desk
}

fn reopen(desk: HostProcess) -> HostProcess {
  expect quit(desk) == 0
  start("k.json")
}

test "verdicts and comments reopen, and the cords are as they were" with scenarios {
  scenarios.run(main, autostart: false, () => {
    desk = reopen(start_judged_twice())
    press(desk, "f", "Possible sum 1 of 1 · kept")
    expect screen(desk).contains("P1 = P2 + P3") and screen(desk).contains("same color")
    press(desk, "o", "all judged")
    press(desk, "j", "· rejected")
    expect screen(desk).contains("same color")
    go_back(desk)
    press(desk, "uf", "· kept")

    expect quit(desk) == 0 and read_file("k.json") == file_format.encode(judged_twice().khipu())
    expect judged_twice().khipu().cords == sketch("50 20 30 7 50").cords
  })
}

test "lapsed verdicts are reported, and stand again after reopening" with scenarios {
  scenarios.run(main, autostart: false, () => {
    first = start_judged_twice()
    press(first, "{home}{right}xK", "lapsed: a cord is unknown")
    press(first, "w", "khipu-report-1.txt")
    expect read_file("khipu-report-1.txt")?.contains("2 lapsed") == true

    second = reopen(first)
    press(second, "{right}xK", "rejected · stands")
    expect screen(second).contains("kept · stands") and screen(second).contains("same color")
  })
}

test "a removed cord is still removed after reopening" with scenarios {
  scenarios.run(main, autostart: false, () => {
    first = start_judged_twice()
    press(first, "{home}XA{up}sssssK", "kept · lapsed: a cord was removed")
    listed = screen(first)
    second = reopen(first)
    press(second, "K", "kept · lapsed: a cord was removed")
    expect screen(second).lines()[1..] == listed.lines()[1..]
    press(second, "F", "1 of 2 · unjudged")
  })
}

test "verdicts are rescued like any other change" with scenarios {
  scenarios.run(main, autostart: false, () => {
    desk = start_judged_twice()
    write_file("k.json", "someone else's")
    expect quit(desk) == 1
    expect read_file("rescued-khipu-1.json") == file_format.encode(judged_twice().khipu())
  })
}

test "an older file has no verdicts, and reporting leaves it as it was" with scenarios {
  scenarios.run(main, autostart: false, () => {
    older = file_format.encode(sketch("50 20 30")).replace(",\n    \"verdicts\": []", "")
    expect not older.contains("verdicts")
    write_file("k.json", older)
    desk = start("k.json")
    press(desk, "K", "Nothing is judged")
    press(desk, "fm", "This sum has no verdict")
    press(desk, "w", "khipu-report-1.txt")
    written = read_file("khipu-report-1.txt") else panic("it was written")
    for part in ["3 cords", "No kept sum", "1 sum found: 0 kept, 0 rejected and 1 unjudged"] {
      expect written.contains(part)
    }

    expect quit(desk) == 0 and read_file("k.json") == older
  })
}

// ---- Writing a report ----

test "README's example runs as shown" with scenarios {
  scenarios.run(main, autostart: false, () => {
    desk = start("example.json")
    press(desk, "", "A bare main cord")
    press(desk, "pl5{up}{up}ss", "Proposed value 205")
    press(desk, "pl3{up}{up}s", "Proposed value 103")
    press(desk, "pl2{up}{up}s", "Proposed value 102")
    press(desk, "f", "Possible sum 1 of 1")
    desk.type_text("kw")
    expect quit(desk) == 0 and read_file("example.json") is not none
    expect read_file("khipu-report-1.txt") == """
      Untitled khipu

      3 cords, from left to right
      Cord  Color               Value  Marks
      P1    color not recorded  205
      P2    color not recorded  103
      P3    color not recorded  102

      Kept sums, which are only possibilities, since coincidences happen
      P1 = P2 + P3
        205 = 103 + 102

      Searching anywhere in each row, 1 sum found: 1 kept, 0 rejected and 0 unjudged.
      Verdicts on sums that no longer stand: 0 lapsed.

      """
  })
}

test "a report takes the lowest free name, on each of the three screens" with scenarios {
  scenarios.run(main, autostart: false, () => {
    for number in [1, 3] { write_file("khipu-report-{number}.txt", "mine") }
    desk = start("--sample")
    press(desk, "Fkojokw", "khipu-report-2.txt")
    expect screen(desk).contains("Possible sum 3 of 4")
    press(desk, "Kw", "khipu-report-4.txt")
    for _ in 0..2 { go_back(desk) }
    press(desk, "w", "khipu-report-5.txt")
    expect screen(desk).contains("Proposed value") and quit(desk) == 0

    saved = file_format.decode(read_file("invented-sample.json") else panic("it was saved"))
    for number in [2, 4, 5] {
      expect read_file("khipu-report-{number}.txt") == report.text(saved)
    }

    for number in [1, 3] { expect read_file("khipu-report-{number}.txt") == "mine" }
    expect saved.verdicts.size == 3 and read_file("khipu-report-6.txt") is none
  })
}

test "a report that can't be written says why, and work goes on" with scenarios {
  scenarios.run(main, autostart: false, () => {
    desk = start("k.json")
    scenarios.set_disk_fault(:full)
    press(desk, "w", "Can't write the report")
    expect screen(desk).contains("is full") and read_file("khipu-report-1.txt") is none

    scenarios.set_disk_fault(:ok)
    press(desk, "pl5w", "The report is in khipu-report-1.txt")
    expect quit(desk) == 0 and holds("k.json", "5")
  })
}

test "two desks that report at once get a file each" with scenarios {
  scenarios.run(main, autostart: false, () => {
    (first, second) = (start("a.json"), start("b.json"))
    first.type_text("pl5w")
    second.type_text("pl7w")
    for (desk, cords) in [(first, "5"), (second, "7")] {
      press(desk, "", "The report is in")
      name = screen(desk).words().first_where(word => word.ends_with(".txt")) else ""
      expect read_file(name) == report.text(sketch(cords))
    }
  })
}

// ---- Terminals with few colors ----

// The terminal's usual background may be black or white.
fn blends_in(style: tui.Style) -> Bool {
  if style.background is not :usual { return style.color == style.background }
  style.color is :black | :white | :numbered(0 | 7 | 15)
}

fn unseen(desk: HostProcess) -> List<tui.Run> {
  frame(desk)
    .runs()
    .flat_map(row => row.filter(run => not run.text.is_blank() and blends_in(run.style)))
}

test "black cords can be seen on a terminal of 16 colors" with scenarios {
  scenarios.run(main, autostart: false, () => {
    desk = start("TERM={each("xterm", "screen", "linux")} k.json")
    press(desk, "pckbckCk", "saved")
    expect screen(desk).contains("P1s1 · black") and unseen(desk) == []
  })
}

test "with 16 colors, nothing blends in, whatever the cords' color" with scenarios {
  scenarios.run(main, autostart: false, () => {
    write_file("k.json", file_format.encode(sketch("50 >1 >>2x 20? 30")))
    desk = start("TERM=xterm k.json")
    for color in Dye.all.map(dye => copy dye.title) + ["black/white", "White / BLACK", "AB"] {
      typed = "t{clear_line}{color}\r"
      press(desk, "{home}C{typed}" + "c{typed}{right}".repeat(5), "P3 · {color} ")
      for (keys, shown) in [("", "Proposed value"), ("f", "Possible sum"), ("c", "██ black")] {
        press(desk, keys, shown)
        expect unseen(desk) == []
        go_back(desk)
      }
    }
  })
}

test "with 256 colors or none, black is drawn as it is" with scenarios {
  scenarios.run(main, autostart: false, () => {
    (setting, cord, swatch) = each(
      (
        "TERM=xterm-256color",
        tui.Style { color: :numbered(16), background: :numbered(237) },
        tui.Style { color: :numbered(16) },
      ),
      ("NO_COLOR=1", tui.Style {}, tui.Style {}),
    )
    desk = start("{setting} k.json")
    press(desk, "CkC", "██ black")
    rows = frame(desk).runs()
    expect rows[2].all(run => run.style == cord)
    expect rows[20].last_where(run => run.text.contains("██"))?.style == swatch
  })
}
