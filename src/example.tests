// What a designer sees after renames, a merge conflict, mistakes and closed files. These tests run
// the real main on a simulated machine, with the example at design/a.stackup.
import file_details
import io
import server/scenarios { HostProcess, main_host, wait, write_file }
import ./main
import ./samples { example, limited, split_example, without_classes }
import ./scenes {
  classes_of, logged_during, save_and_wait, set_mode, start_watcher, tables_of, widths_of,
}

const stackup = "design/a.stackup"

fn with_example(scene: fn()) {
  scenarios.run(main.main, autostart: false, files: [(stackup, example)], scene)
}

fn logged_at_save(watcher: HostProcess, text: Str) -> List<Text> {
  logged_during(watcher, () => save_and_wait(stackup, text))
}

// Also gives the watcher a second.
fn logged_after(watcher: HostProcess, change: fn()) -> List<Text> {
  logged_during(watcher, () => {
    main_host().run_function(change)
    wait(1s)
  })
}

fn logged_at_touch(watcher: HostProcess) -> List<Text> {
  logged_after(watcher, () => {
    was = file_details.metadata(stackup, follow: false) else panic("the stackup is there")
    file_details.set_times(stackup, was.modified, was.accessed)
  })
}

fn up_to_date(counts: Str, name: Str = "a") -> Text {
  "info: the table is up to date {counts} file=\"{name}.stackup\""
}

test "a renamed plane is a changed reference, and only its name changes in the tables"
    with scenarios {
  with_example(() => {
    watcher = start_watcher()
    (widths, classes) = tables_of("a")
    log = logged_at_save(watcher, example.replace("GND2", "GNDB"))
    expect log.last() == up_to_date("solved=5 kept=5")
    for (layer, cause) in [
      ("BOTTOM", "plane above changed from GND2 to GNDB"),
      ("IN1", "plane below changed from GND2 to GNDB (passing over PWR, split in cpu)"),
    ] {
      expect log.first_where(line => line.contains("layer=\"{layer}\"")) is some(solved)
        and solved.contains("because=\"{cause}\"")
    }

    expect tables_of("a") == (widths.replace("GND2", "GNDB"), classes.replace("GND2", "GNDB"))
    expect (widths + classes).count("GND2") == 5
  })
}

test "two stackups that swap their names each update the other's tables" with scenarios {
  with_example(() => {
    write_file("design/b.stackup", split_example)
    watcher = start_watcher()
    log = logged_after(watcher, () => { expect io.swap(stackup, "design/b.stackup") })
    expect ["a", "b"].all(name => log.has(up_to_date("solved=4 kept=6", name)))
    expect widths_of("a").contains("\nTOP,1179,") and widths_of("b").contains("\nTOP,153,")
  })
}

test "a renamed stackup gets new tables and leaves its old ones, unless it's then hidden"
    with scenarios {
  with_example(() => {
    watcher = start_watcher()
    before = tables_of("a")
    log = logged_after(watcher, () => io.rename(stackup, "design/b.stackup"))
    expect log.last() == up_to_date("solved=10 kept=0", "b")
    expect tables_of("a") == before and tables_of("b") == before

    expect logged_after(watcher, () => io.rename("design/b.stackup", "design/.b.stackup"))
      .is_empty()
    expect logged_during(watcher, () => wait(20s)).is_empty()
    expect main_host().run_function(() => io.list_names("design"))
      == [".b.stackup", "a.classes.csv", "a.widths.csv", "b.classes.csv", "b.widths.csv"]
  })
}

test "a table whose name another file had waits for the stackup's next save" with scenarios {
  with_example(() => {
    write_file("design/a.widths.csv", "net,width\n")
    watcher = start_watcher()
    expect watcher.stderr().count("error") == 1 and classes_of("a").lines().size == 8

    expect logged_after(watcher, () => io.remove("design/a.widths.csv")).is_empty()
    expect logged_during(watcher, () => wait(20s)).is_empty() and widths_of("a") == "no table"
    expect logged_at_touch(watcher).last() == up_to_date("solved=3 kept=7")
  })
}

test "the mark of a merge conflict is dropped from each table" with scenarios {
  with_example(() => {
    watcher = start_watcher()
    before = tables_of("a")
    write_file("design/a.widths.csv", before.0.replace("er_below\n", "er_below\n<<<<<<< HEAD\n"))
    write_file("design/a.classes.csv", before.1.replace("er_below\n", "er_below\n<<<<<<< HEAD\n"))
    expect logged_at_touch(watcher) == [
      `warn: dropping a line of the table that isn't a row line=2 file="a.stackup"`,
      `warn: dropping a line of the table that isn't a row line=2 table="a.classes.csv" file="a.stackup"`,
      `info: the table is up to date solved=0 kept=10 file="a.stackup"`,
    ]

    expect tables_of("a") == before
  })
}

test "a class table that was closed when the classes went is cut to its header once it opens"
    with scenarios {
  with_example(() => {
    watcher = start_watcher()
    header = classes_of("a").lines()[0] + "\n"
    set_mode("design/a.classes.csv", 0)
    log = logged_at_save(watcher, without_classes(split_example))
    expect widths_of("a").contains("\nTOP,1179,")
    expect log is [_, trouble]
      and trouble.starts_with("error: can't update the table")
      and trouble.contains("a.classes.csv")

    set_mode("design/a.classes.csv", 0o644)
    later = logged_during(watcher, () => wait(16s))
    expect later.count(line => line.contains("dropping a row")) == 7 and classes_of("a") == header
    expect later.last() == up_to_date("solved=0 kept=3")
  })
}

test "a missing end is reported before a class's mistake, and that before a limit's"
    with scenarios {
  with_example(() => {
    watcher = start_watcher()
    before = tables_of("a")
    narrow = limited(example, "TOP", "60")
    for (text, line, problem) in [
      (
        narrow.replace("gap_um=150", "gap_um=90").replace("end\n", ""),
        19,
        "there's no `end` line, so the file may be cut short",
      ),
      (narrow.replace("gap_um=150", "gap_um=90"), 19, "gap_um is below min_gap_um, which is 100"),
      (
        narrow.replace("gap_um=150", "gap_um=100"),
        6,
        "max_width_um is below the narrowest width that can be made, which is 75",
      ),
    ] {
      expect logged_at_save(watcher, text) == [
        "error: the stackup has a mistake, so its table wasn't updated line={line} problem=\"{problem}\" file=\"a.stackup\"",
      ]

      expect tables_of("a") == before
    }
  })
}

test "closing the design folder itself ends the program" with scenarios {
  with_example(() => {
    watcher = start_watcher()
    set_mode("design", 0)
    expect watcher.wait_for_exit(5s) == 1
    expect watcher.stderr().ends_with("\nstackup-watch: \"design\": access is denied\n")
  })
}
