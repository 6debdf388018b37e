// The command, which reads a folder of CSV files and prints what the library makes of them.
import cli
import csv { Csv }
import io
import system
import time { Date }
import zone
import ./claims { Claim, find_claims }
import ./holdings { find_holdings }
import ./problem { Problem }
import ./records { Records }
import ./revisions { revise }
import ./sheets { read_rows, write_rows }

// Works out what suppliers owe for cutting the price of unsold stock.
data Options {
  as_of: Date?,  // stop at the cuts on this day, and not today's
  command: Command,
}

type Command =
  | claims(folder: cli.File)                   // print what each cut earned on each lot
  | lots(folder: cli.File)                     // print the total for each lot
  | suppliers(folder: cli.File)                // print the total for each supplier
  | revise(folder: cli.File, filed: cli.File)  // print the changes to claims that were filed
  | stock(folder: cli.File)                    // print what's unsold at the start of the day

Options is cli.Cli { as_of as "--as-of DATE", command as "COMMAND" }

type BadSheet { message: Text }

fn read_sheet<T: Csv + Owned>(path: Path) -> List<T> {
  text = io.read_text(path)
  read_rows<T>(text) catch e { fail BadSheet { message: "{path}: {e}" } }
}

// Every file has to be there, since a missing list of sales would pass for unsold stock.
fn read_records(folder: Path) -> Records {
  Records {
    agreements: read_sheet("{folder}/agreements.csv"),
    announcements: read_sheet("{folder}/announcements.csv"),
    lots: read_sheet("{folder}/lots.csv"),
    sales: read_sheet("{folder}/sales.csv"),
    transfers: read_sheet("{folder}/transfers.csv"),
    customer_returns: read_sheet("{folder}/customer_returns.csv"),
    supplier_returns: read_sheet("{folder}/supplier_returns.csv"),
  }
}

fn today() -> Date { zone.local(system.time_zone()).to_local(Clock.now()).date }

fn run(options: Options) -> Text {
  as_of = options.as_of else today()
  match options.command {
    :claims(folder) => write_rows(find_claims(read_records(folder.path()), as_of))
    :lots(folder) => sheets.write_lot_totals(find_claims(read_records(folder.path()), as_of))
    :suppliers(folder) =>
      sheets.write_supplier_totals(find_claims(read_records(folder.path()), as_of))
    :revise(folder, filed) => sheets.write_revisions(
      revise(read_sheet<Claim>(filed.path()), read_records(folder.path()), as_of)
    )
    :stock(folder) => write_rows(find_holdings(read_records(folder.path()), as_of))
  }
}

fn report(exit_code: u8, message: Str) -> u8 {
  io.report(exit_code, "pricedrop: {system.unquoted_line(message)}")
}

fn main() -> u8 {
  options = cli.read<Options>("pricedrop") catch e { return cli.report(e) }
  output = run(options) catch e {
    return match e {
      Problem(problem) => report(1, "{problem}")
      BadSheet(bad) => report(1, bad.message)
      io.Error(unread) => report(2, unread.unquoted())
      zone.UnknownZone(unknown) => report(2, "{unknown}")
    }
  }

  io.with_stdout(add => add(output)) catch e { return report(3, "the output is incomplete: {e}") }
  0
}
