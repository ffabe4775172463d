// outline-import CATALOG
//
// Lists the outline files that CATALOG calls for.
import cli
import io
import system
import ./catalog { Catalog }

// Imports the departments' course outlines.
data Options {
  catalog: cli.File,  // the term's units and their departments, in order
}

Options is cli.Cli { catalog as "CATALOG" }

// The import can't begin until the registrar changes something.
data Refusal { message: Text }

fn read_catalog(file: cli.File) -> Catalog {
  contents = io.read(file.path()) catch e { fail Refusal { message: e.unquoted() } }
  catalog.parse(contents) catch mistake {
    fail Refusal { message: "{file.text()}: {mistake.describe()}" }
  }
}

fn complain(exit_code: u8, message: Str) -> u8 {
  io.report(exit_code, "outline-import: {system.unquoted_line(message)}")
}

fn main() -> u8 {
  options = cli.read<Options>("outline-import") catch e { return cli.report(e) }
  units = read_catalog(options.catalog) catch refusal { return complain(2, refusal.message) }
  for department in units.departments() { Console.print(catalog.file_name(department)) }
  0
}
