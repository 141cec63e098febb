// The command that drives the library. It's the only module that does input or output.
import cli
import io
import system
import ./clearance { Plantation }
import ./inspectors { Inspector }
import ./records
import ./report

// Decides which buyers may receive a plantation's bananas, from the records in a JSON file.
data Options { command: Command }

type Command =
  | lots(Selection)       // say who may receive each packed lot, and what blocks the rest
  | harvests(Selection)   // say the same for each block's harvest
  | exposures(Selection)  // list what each harvest was exposed to
  | samples(Selection)    // list the tests to order for each buyer, for lots that lack only tests

data Selection {
  file: cli.File,
  ids: List<Text>,  // report only these
}

Options is cli.Cli { command as "COMMAND" }
Selection is cli.Cli { file as "FILE", ids as "ID" }

type Failure = bad_input(Text) | write_failed(Text)

fn load(file: cli.File) -> Plantation {
  Plantation(records.parse(io.read(file.path()))) catch e { fail Failure.bad_input("{e}") }
}

fn run(command: Command) {
  :lots(selection) | :harvests(selection) | :exposures(selection) | :samples(selection) = command
  plantation = load(selection.file)
  (kind, all_ids) = if command is :lots(_) | :samples(_) {
    ("lot", plantation.lot_ids())
  } else {
    ("harvest", plantation.harvest_ids())
  }

  // A wrong id is refused before anything is printed.
  if selection.ids.first_where(id => not all_ids.has(id)) is some(id) {
    fail Failure.bad_input("there's no {kind} \"{id}\"")
  }

  ids = if selection.ids.is_empty() { all_ids } else { selection.ids }
  io.with_stdout(print => {
    match command {
      :lots(_) => {
        var inspector = Inspector(plantation)
        for id in ids {
          print(report.of_clearance("Lot {id}", checked(inspector.clear_lot(id))))
        }
      }
      :harvests(_) => for id in ids {
        print(report.of_clearance("Harvest {id}", checked(plantation.clear_harvest(id))))
      }
      :exposures(_) => for id in ids {
        print(report.of_exposures("Harvest {id}", checked(plantation.exposures(id))))
      }
      :samples(_) => for order in checked(plantation.samples(ids)) { print(report.of_order(order)) }
    }
  }) catch e {
    fail Failure.write_failed("the output is incomplete: {e}")
  }
}

fn checked<T>(take answer: T?) -> T { answer else panic("the ids were checked") }

fn report_error(exit_code: u8, message: Str) -> u8 {
  io.report(exit_code, "clearance: {system.unquoted_line(message)}")
}

fn main() -> u8 {
  options = cli.read<Options>("clearance") catch e { return cli.report(e) }
  run(options.command) catch failure {
    return match failure {
      :bad_input(message) => report_error(2, message)
      :write_failed(message) => report_error(3, message)
    }
  }

  0
}
