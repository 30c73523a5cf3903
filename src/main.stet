// stackup-watch FOLDER
//
// Keeps tables of trace widths beside each stackup file in a design folder.
import cli
import io
import ./refresh
import ./watcher

// Nothing else in the program changes a file.
claim never uses files except [files.read, io.Folder.open_to_edit, refresh.apply_stackup]

// Keeps NAME.widths.csv and NAME.classes.csv up to date beside each NAME.stackup in a folder tree.
data Options {
  folder: cli.File,  // the design folder
}

Options is cli.Cli { folder as "FOLDER" }

fn main() -> u8 {
  options = cli.read<Options>("stackup-watch") catch e { return cli.report(e) }

  // A signal may end the program at any point, since a table is saved all at once or not at all.
  watcher.run(options.folder.path()) catch e { return io.report(1, "stackup-watch: {e}") }
  0
}
