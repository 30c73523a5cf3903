// These tests run the real main on a simulated machine.
import file_details
import io
import server/scenarios {
  CommandResult, main_host, read_file, run_command, start_command, wait, write_file,
}
import ./samples { edited, five_layers, with_classes }
import ./scenes { classes_of, save_and_wait, start_watcher, tables_of, widths_of }

const stackup = "design/a.stackup"
const thicker = edited("thickness_um=100", "thickness_um=120")
const with_usb = with_classes("class usb target_ohm=90 gap_um=150 layers=TOP,IN1")
const thicker_with_usb = with_usb.replace("thickness_um=100", "thickness_um=120")

fn with_design(scene: fn()) {
  scenarios.run(main, autostart: false, files: [(stackup, five_layers)], scene)
}

test "the table is written at the start, and one row is rewritten at a save" with scenarios {
  with_design(() => {
    process = start_watcher()
    before = widths_of("a")
    save_and_wait(stackup, thicker)
    expect widths_of("a") == before.replace(
      "TOP,173,49.93,ok,50,35,,0,1,GND,100",
      "TOP,211,49.98,ok,50,35,,0,1,GND,120",
    )
    expect process.stderr().contains("spacing below to GND changed from 100 to 120 um")
    expect process.stderr().count("the table is up to date") == 2
  })
}

test "an edit that was made while nothing watched is explained at the next start" with scenarios {
  with_design(() => {
    start_watcher().signal(:kill)
    save_and_wait(stackup, thicker)
    log = start_watcher().stderr()
    expect log.contains("spacing below to GND changed") and log.contains("solved=1 kept=2")
  })
}

test "a mistake in one stackup holds up neither its mending nor another board" with scenarios {
  with_design(() => {
    _ = start_watcher()
    before = widths_of("a")
    save_and_wait(stackup, thicker.trim_suffix("end"))
    save_and_wait("design/new/rev b/b.stackup", five_layers)
    expect widths_of("a") == before and read_file("design/new/rev b/b.widths.csv") == before
    save_and_wait(stackup, thicker)
    expect widths_of("a").contains("TOP,211,")
  })
}

test "a table catches up once a full disk has room, with no further save" with scenarios {
  with_design(() => {
    process = start_watcher()
    before = widths_of("a")
    write_file(stackup, thicker)
    scenarios.set_disk_fault(:full)
    wait(20s)
    expect widths_of("a") == before and process.stderr().count("can't update the table") == 2
    scenarios.set_disk_fault(:ok)
    wait(20s)
    expect widths_of("a").contains("TOP,211,")
  })
}

test "whatever fails after a save, the table is whole, and a restart brings it up to date"
    with scenarios {
  with_design(() => {
    _ = start_watcher()
    older = widths_of("a")
    newer = older.replace("173,49.93,ok,50,35,,0,1,GND,100", "211,49.98,ok,50,35,,0,1,GND,120")
    write_file(stackup, thicker)
    simulate(() => wait(1s))
    expect widths_of("a") == older or widths_of("a") == newer

    _ = start_watcher()
    expect widths_of("a") == newer and read_file(stackup) == thicker
  })
}

test "two watchers and a run of quick saves end with the last save's tables" (pauses: List<u8>)
    with scenarios {
  set_time_limit(120s)
  with_design(() => {
    write_file(stackup, with_usb)
    _ = start_watcher()
    _ = start_watcher()
    expected = tables_of("a")
    for index, pause in pauses {
      write_file(stackup, with_usb.replace("thickness_um=100", "thickness_um={101 + index}"))
      wait(Duration.from_ms(pause))
    }

    save_and_wait(stackup, with_usb)
    expect tables_of("a") == expected
  })
}

test "a gap that was changed while nothing watched is explained at the next start" with scenarios {
  with_design(() => {
    write_file(stackup, with_usb)
    start_watcher().signal(:kill)
    save_and_wait(stackup, with_usb.replace("gap_um=150", "gap_um=200"))
    log = start_watcher().stderr()
    expect log.count(`because="gap changed from 150 to 200 um"`) == 2
    expect log.contains("solved=2 kept=3")
  })
}

test "a limit that was given while nothing watched is explained at the next start" with scenarios {
  with_design(() => {
    start_watcher().signal(:kill)
    save_and_wait(stackup, edited("signal IN1", "signal IN1 max_width_um=150"))
    log = start_watcher().stderr()
    expect log.contains(`because="width limit is now 150 um, and the width was 189 um"`)
    expect log.contains("solved=1 kept=2") and widths_of("a").contains("IN1,150,")
  })
}

test "a change to either table waits for the stackup's next save" with scenarios {
  with_design(() => {
    write_file(stackup, with_usb)
    _ = start_watcher()
    before = tables_of("a")
    save_and_wait("design/a.widths.csv", "")
    save_and_wait("design/a.classes.csv", "")
    wait(20s)
    expect widths_of("a") == "" and classes_of("a") == ""
    save_and_wait(stackup, with_usb)
    expect tables_of("a") == before
  })
}

test "a full disk is tried again for the class table, even if the width table has other trouble"
    with scenarios {
  with_design(() => {
    process = start_watcher()
    if each(false, true) { write_file("design/a.widths.csv", "net,width\n") }
    write_file(stackup, with_usb)
    scenarios.set_disk_fault(:full)
    wait(20s)
    expect classes_of("a") == "no table" and process.stderr().count("can't update the table") == 2
    expect process.stderr().count("up to date") == 1
    scenarios.set_disk_fault(:ok)
    wait(20s)
    expect classes_of("a").contains("TOP,usb,cpu,")
  })
}

test "whatever fails after a save, both tables are whole, and a restart brings both up to date"
    with scenarios {
  with_design(() => {
    _ = start_watcher()
    edited_stackup = each(thicker_with_usb, thicker)
    save_and_wait(stackup, with_usb)
    save_and_wait(stackup, edited_stackup)
    newer = tables_of("a")
    save_and_wait(stackup, with_usb)
    older = tables_of("a")
    write_file(stackup, edited_stackup)
    simulate(() => wait(1s))
    expect widths_of("a") == older.0 or widths_of("a") == newer.0
    expect classes_of("a") == older.1 or classes_of("a") == newer.1

    _ = start_watcher()
    expect tables_of("a") == newer
  })
}

test "the program ends if the project around its folder is set aside for a fresh copy"
    with scenarios {
  with_design(() => {
    write_file("project/{stackup}", five_layers)
    process = start_command("project/design")
    wait(1s)
    main_host().run_function(() => io.rename("project", "project.old"))
    save_and_wait("project/{stackup}", thicker)
    expect process.wait_for_exit(5s) == 1 and process.stderr().contains("moved or removed")
  })
}

// The watcher is given current/design, where current is a link to work/rev_a.
type Reshuffle = repoint_link | move_design | move_revision | move_work | move_sibling

fn Reshuffle.apply(self) {
  match self {
    :repoint_link => {
      io.remove("current")
      file_details.make_symlink("work/rev_b", "current")
    }
    :move_design => io.rename("work/rev_a/design", "aside")
    :move_revision => io.rename("work/rev_a", "aside")
    :move_work => io.rename("work", "aside")
    :move_sibling => io.rename("work/rev_b", "aside")
  }
}

test "the program ends exactly when its path no longer leads to the folder that it watches"
    with scenarios {
  (reshuffle, is_replaced) = (each(Reshuffle.all), each(false, true))
  with_design(() => {
    write_file("work/rev_a/{stackup}", five_layers)
    write_file("work/rev_b/{stackup}", five_layers)
    main_host().run_function(() => file_details.make_symlink("work/rev_a", "current"))
    process = start_command("current/design")
    wait(1s)

    main_host().run_function(() => {
      reshuffle.apply()
      if is_replaced { io.make_folders("work/rev_a/design") }
      if io.exists("current/design") { io.save("current/design/a.stackup", thicker) }
    })

    exit_code = process.wait_for_exit(5s)
    if reshuffle is :move_sibling {
      expect exit_code is none
        and read_file("work/rev_a/design/a.widths.csv") is some(widths)
        and widths.contains("TOP,211,")
    } else {
      expect exit_code == 1 and process.stderr().contains("moved or removed")
    }
  })
}

test "a wrong command line or a missing folder ends the program" with scenarios {
  with_design(() => {
    expect run_command("").exit_code == 2
    expect run_command("nowhere") == CommandResult {
      exit_code: 1,
      stderr: "stackup-watch: \"nowhere\": no such file or folder\n",
    }
  })
}
