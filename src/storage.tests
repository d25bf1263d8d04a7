// These tests run several copies of the real main on a simulated machine.
import io
import json
import tasks
import server/scenarios {
  DiskFault, HostProcess, becomes_true, main_host, power_loss, read_file, remove_file,
  set_disk_fault, start_command, write_file,
}
import ./desk { back_tab, ctrl_c, down, home, paste, right, up }
import ./main
import ./samples { ann_ben_and_cho, two_anns_and_ben }
import ./window { Window, saved_in }

test "what the screen has shown survives a kill" with scenarios {
  scenarios.run(main.main, autostart: false, () => {
    var window = Window()
    window.press_until("aAnn\r", "Members (1)")
    window.kill_and_restart()
    window.press_until("", "Ann")
  })
}

test "a turn that was taken back stays so after a kill" with scenarios {
  scenarios.run(main.main, autostart: false, () => {
    var window = Window.on_meeting(two_anns_and_ben())
    window.press_until("\ts{back_tab}5s\r5s\t", "Not yet heard (2)")
    window.press_until("t\r", "Not yet heard (3)")
    window.kill_and_restart()
    window.press_until("\t", "No. 5, 4 points")
    expect window.screen().contains("Invite Ann Ito")
  })
}

test "an absent member stays so after a kill" with scenarios {
  scenarios.run(main.main, autostart: false, () => {
    var window = Window.on_meeting(ann_ben_and_cho())
    window.press_until("5o\r5o\r5o{back_tab}{back_tab}{up}m", "m present")
    window.press_until("\t\t\tss", "Everyone has had a turn")
    window.kill_and_restart()
    window.press_until("", "Everyone has had a turn")
    window.press_until("\t\t{down}", "m present")
    window.press_until("m\t\t\t", "Invite Ben")
    expect window.screen().contains("No. 5, 3 points")
  })
}

test "claims follow their members through a removal, a new name and a kill" with scenarios {
  scenarios.run(main.main, autostart: false, () => {
    var window = Window.on_meeting(ann_ben_and_cho())
    window.press_until(paste("From Ann Ito\nMine 2\nFrom Cho\nMine 4"), "Entered the message")
    window.press_until("{back_tab}{back_tab}{home}x", "Members (2)")
    window.press_until("{down}e Lin\rm", "m present")
    window.kill_and_restart()
    window.press_until("\t{right}run\r", "— (unclaimed)")
    expect window.screen().contains("No. 2, 0 points")
    window.press_until("{right}{right}run\r", "— Cho Lin")
    expect window.screen().contains("No. 4, 0 points")
  })
}

test "a second window on the same meeting is refused" with scenarios {
  scenarios.run(main.main, autostart: false, () => {
    first = Window()
    second = start_command("may", has_terminal: true)
    expect second.wait_for_exit(1s) == 1
    expect (second.stderr() + second.terminal_output()).contains("open in another window")
    first.press_until("aAnn\r", "Members (1)")
  })
}

test "a save is tried again once the disk has room" with scenarios {
  scenarios.run(main.main, autostart: false, () => {
    var window = Window()
    main_host().edit_disk(disk => disk.free_bytes = 0)
    window.press_until("aAnn\r", "NOT SAVED")
    main_host().edit_disk(disk => disk.free_bytes = 1 << 20)
    expect becomes_true(5s, () => not window.screen().contains("NOT SAVED"))

    window.kill_and_restart()
    window.press_until("", "Ann")
  })
}

type Ending = quit | ctrl_c | term | hangup | closed_input | closed_terminal

fn end(program: HostProcess, ending: Ending) {
  match ending {
    :quit => program.type_text("q")
    :ctrl_c => program.type_text(ctrl_c)
    :term => program.signal(:term)
    :hangup => program.signal(:hup)
    :closed_input => program.close_input()
    :closed_terminal => {
      program.close_output()
      program.close_input()
    }
  }
}

test "however the program ends, it tries a failed save once more" with scenarios {
  ending = each(Ending.all)
  scenarios.run(main.main, autostart: false, () => {
    window = Window()
    main_host().edit_disk(disk => disk.free_bytes = 0)
    window.press_until("aAnn\r\r", "NOT SAVED")
    main_host().edit_disk(disk => disk.free_bytes = 1 << 20)
    end(window.program, ending)
    expect window.program.wait_for_exit(1s) is not none
    Window().press_until("", "Ann")
  })
}

// The keys of a short meeting, each with what the screen then shows and what the file then holds.
const changes: List<(Text, Text, Text)> = [
  ("aAnn\rBen\r\r", "Members (2)", `"name":"Ben"`),
  ("t, May\r", "Circle, May", `"title":"Haiku Circle, May"`),
  ("\tafrog\r\r", "Poems (1)", `"text":"frog"`),
  ("s", "1. frog", `"is_shuffled":true`),
  ("\ts", "★ 1", `"picks":[[0,"special"]]`),
  ("\ts", "Invite Ben", `"turns":[[0,"spoke"]]`),
  ("rBen\r", "— Ben", `"author":{"member":1}`),
  ("u", "— ?", `{"text":"frog"}`),
]

test "each kind of change survives a power cut, once the screen has shown it" with scenarios {
  last = each(0..changes.size)
  scenarios.run(main.main, autostart: false, () => {
    window = Window()
    for (keys, shown, _) in changes[..=last] { window.press_until(keys, shown) }
    power_loss()
    expect (read_file("may/meeting.json") else "").contains(changes[last].2)
    _ = Window()
  })
}

test "on a failing disk, a change is saved or the screen says that it isn't" with scenarios {
  fault = each(DiskFault.full, DiskFault.error, DiskFault.error_after(1), DiskFault.error_after(2))
  scenarios.run(main.main, autostart: false, () => {
    window = Window()
    window.press_until("aAnn\r", "Members (1)")
    set_disk_fault(fault)
    window.press_until("Ben\rCho\r", "Members (3)")
    expect window.screen().contains("NOT SAVED")

    power_loss()
    set_disk_fault(:ok)
    Window().press_until("", "Ann")
  })
}

fn rename(from: Path, to: Path) {
  main_host().run_function(() => io.rename(from, to) catch e { panic("{e}") })
}

test "a run follows its folder, and leaves a new meeting of the same name alone" with scenarios {
  scenarios.run(main.main, autostart: false, () => {
    first = Window.on_meeting(ann_ben_and_cho())
    rename("may", "may.old")
    second = Window()
    second.press_until("aDev\r\r\tafrog\r\rsw", "Wrote sheet.txt")
    (theirs, sheet) = (saved_in("may"), read_file("may/sheet.txt"))

    first.press_until("5o{back_tab}w", "Wrote sheet.txt")
    expect first.quit() == 0 and second.quit() == 0
    expect saved_in("may") == theirs and read_file("may/sheet.txt") == sheet
    expect saved_in("may.old").entered_pick(4, 0) == :ordinary
    expect (read_file("may.old/sheet.txt") else "").contains("12. poem 12")
  })
}

test "a run leaves a copy of its folder alone" with scenarios {
  scenarios.run(main.main, autostart: false, () => {
    first = Window.on_meeting(ann_ben_and_cho())
    rename("may", "may.old")
    second = Window.on_meeting(saved_in("may.old"))
    second.press_until("\r7o", "Ben:  ○ 7")
    first.press_until("5o", "Ann Ito:  ○ 5")
    expect first.quit() == 0 and second.quit() == 0
    expect saved_in("may").members.map(member => member.picks.keys()) == [[], [6], []]
    expect saved_in("may.old").members.map(member => member.picks.keys()) == [[4], [], []]
  })
}

test "however the program ends, it writes a deleted meeting.json again" with scenarios {
  ending = each(Ending.all)
  scenarios.run(main.main, autostart: false, () => {
    var circle = ann_ben_and_cho()
    window = Window.on_meeting(circle)
    window.press_until("5o", "Ann Ito:  ○ 5")
    remove_file("may/meeting.json")
    end(window.program, ending)
    expect window.program.wait_for_exit(1s) is some(code) and (code == 0 or ending != :quit)
    circle.set_pick(4, 0, :ordinary)
    expect saved_in("may") == circle
    Window().press_until("", "12 poem 12")
  })
}

type Event = change | write_sheet | move_folder | delete_folder | delete_file | start_another
type Events = List<Event> where it.size <= 6

fn files_in_may() -> List<Text?> { [read_file("may/meeting.json"), read_file("may/sheet.txt")] }

test "whatever happens to its folder, a run keeps or prints its meeting, and harms no other" (
  events: Events,
) with scenarios {
  scenarios.run(main.main, autostart: false, () => {
    var circle = ann_ben_and_cho()
    first = Window.on_meeting(circle)
    first.press_until(back_tab, "Poems (12)")

    // These are the name that the first run's folder has now, and what another has left in may.
    var ours: Text? = "may", theirs: List<Text?> = [none, none]
    for step, event in events {
      match event {
        :change => {
          first.program.type_text("e!\r")
          circle.correct_poem(0, "{circle.poems[0].text}!")
        }
        :write_sheet => first.program.type_text("w")
        :move_folder => if ours is some(name) {
          rename("./{name}", "./moved{step}")
          ours = "moved{step}"
        }
        :delete_folder => if ours.take() is some(name) {
          main_host().run_function(() => io.remove_tree("./{name}") catch e { panic("{e}") })
        }
        :delete_file => if ours is some(name) and read_file("{name}/meeting.json") is not none {
          remove_file("{name}/meeting.json")
        }
        :start_another => if ours != "may" and theirs[0] is none {
          second = Window()
          second.press_until("\tafrog\r\rsw", "Wrote sheet.txt")
          expect second.quit() == 0
          theirs = files_in_may()
        }
      }

      _ = tasks.sleep(1s)
    }

    code = first.quit()
    expect ours == "may" or files_in_may() == theirs
    if ours is some(name) {
      expect code == 0 and saved_in(name) == circle
    } else {
      expect code == 1 and first.program.terminal_output().contains(json.encode(circle))
    }
  })
}
