// stackup-watch FOLDER
//
// Keeps a table of trace widths beside each stackup file in a design folder.
import cli
import io
import ./design_folder

// Keeps NAME.widths.csv up to date beside each NAME.stackup in a folder and its subfolders.
data Options {
  folder: cli.File,  // the design folder
}

Options is cli.Cli { folder as "FOLDER" }

fn main() -> u8 {
  options = cli.read<Options>("stackup-watch") catch e { return cli.report(e) }
  top = options.folder.path()
  paths = design_folder.find_stackups(top) catch e { return io.report(1, "stackup-watch: {e}") }
  for path in paths { design_folder.refresh(top, path) }
  0
}
