// The command, which reads a folder of CSV files and prints what the library makes of them.
import cli
import csv { Csv }
import io
import system
import time { Date }
import zone
import ./claims { Claim, find_claims }
import ./corrections { find_corrections }
import ./holdings { find_holdings }
import ./problem { Problem }
import ./records { Count, Records }
import ./revisions { revise }
import ./sheets { read_rows, write_rows }
import ./warnings { unknown_suppliers }

// Works out what suppliers owe for cutting the price of unsold stock.
data Options {
  as_of: Date?,  // stop at the cuts on this day, and not today's
  command: Command,
}

type Command =
  | claims(folder: cli.File)                   // print what each cut earned on each lot
  | lots(folder: cli.File)                     // print the total for each lot
  | suppliers(folder: cli.File)                // print the total for each supplier
  | revise(folder: cli.File, filed: cli.File)  // print the changes to claims that were filed
  | stock(folder: cli.File)                    // print what's unsold at the start of the day
  | counts(folder: cli.File)                   // print what each earlier count changed

Options is cli.Cli { as_of as "--as-of DATE", command as "COMMAND" }

type BadSheet { message: Text }

fn read_sheet<T: Csv + Owned>(path: Path) -> List<T> {
  text = io.read_text(path)
  read_rows<T>(text) catch e { fail BadSheet { message: "{path}: {e}" } }
}

// Only the counts may be left out, since a missing list of sales would pass for unsold stock.
fn read_records(folder: Path) -> Records {
  Records {
    agreements: read_sheet("{folder}/agreements.csv"),
    announcements: read_sheet("{folder}/announcements.csv"),
    lots: read_sheet("{folder}/lots.csv"),
    sales: read_sheet("{folder}/sales.csv"),
    transfers: read_sheet("{folder}/transfers.csv"),
    customer_returns: read_sheet("{folder}/customer_returns.csv"),
    supplier_returns: read_sheet("{folder}/supplier_returns.csv"),
    counts: read_sheet<Count>("{folder}/counts.csv") catch io.Error { reason: :missing, .. } { [] },
  }
}

fn today() -> Date { zone.local(system.time_zone()).to_local(Clock.now()).date }

data Answer { output: Text, unknown_suppliers: List<Text> }

fn answer<E>(folder: cli.File, write: fn(Records) -> Text fails E) -> Answer {
  records = read_records(folder.path())
  Answer { output: write(records), unknown_suppliers: unknown_suppliers(records) }
}

fn run(options: Options) -> Answer {
  as_of = options.as_of else today()
  match options.command {
    :claims(folder) => answer(folder, records => write_rows(find_claims(records, as_of)))
    :lots(folder) => answer(folder, records => sheets.write_lot_totals(find_claims(records, as_of)))
    :suppliers(folder) =>
      answer(folder, records => sheets.write_supplier_totals(find_claims(records, as_of)))
    :revise(folder, file) => {
      filed = read_sheet<Claim>(file.path())
      answer(folder, records => sheets.write_revisions(revise(filed, records, as_of)))
    }
    :stock(folder) => answer(folder, records => write_rows(find_holdings(records, as_of)))
    :counts(folder) => answer(folder, records => write_rows(find_corrections(records, as_of)))
  }
}

fn report(exit_code: u8, message: Str) -> u8 {
  io.report(exit_code, "pricedrop: {system.unquoted_line(message)}")
}

fn main() -> u8 {
  options = cli.read<Options>("pricedrop") catch e { return cli.report(e) }
  found = run(options) catch e {
    return match e {
      Problem(problem) => report(1, "{problem}")
      BadSheet(bad) => report(1, bad.message)
      io.Error(unread) => report(2, unread.unquoted())
      zone.UnknownZone(unknown) => report(2, "{unknown}")
    }
  }

  io.with_stdout(add => add(found.output)) catch e {
    return report(3, "the output is incomplete: {e}")
  }

  for name in found.unknown_suppliers {
    Log.line("pricedrop: warning: no lot is from the supplier {system.unquoted_line(name)}")
  }

  0
}
