// These tests run the real main on a simulated machine.
import server/scenarios { CommandResult, read_file, run_command }
import ./samples { five_layers }

fn with_design(scene: fn()) {
  scenarios.run(main, autostart: false, files: [("design/a.stackup", five_layers)], scene)
}

test "a run writes the table" with scenarios {
  with_design(() => {
    expect run_command("design").exit_code == 0
    expect read_file("design/a.widths.csv") is some(table) and table.contains("\nTOP,173,")
  })
}

test "a wrong command line or a missing folder ends the program" with scenarios {
  with_design(() => {
    expect run_command("").exit_code == 2
    expect run_command("nowhere") == CommandResult {
      exit_code: 1,
      stderr: "stackup-watch: \"nowhere\": no such file or folder\n",
    }
  })
}
