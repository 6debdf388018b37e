// The command, which reads a folder of CSV files and prints what the library makes of them.
import cli
import csv { Csv }
import io
import system
import time { Date }
import zone
import pricedrop {
  Claim, OnShortage, Problem, Records, Report, Skipped, read_rows, report_claims,
  report_corrections, report_holdings, report_revisions, unknown_suppliers, write_lot_totals,
  write_revisions, write_rows, write_supplier_totals,
}

// Works out what suppliers owe for cutting the price of unsold stock.
data Options {
  as_of: Date?,      // stop at the cuts on this day, and not today's
  skip_short: Bool,  // leave out each item that a store is short of, with a warning
  command: Command,
}

type Command =
  | claims(folder: cli.File)                   // print what each cut earned on each lot
  | lots(folder: cli.File)                     // print the total for each lot
  | suppliers(folder: cli.File)                // print the total for each supplier
  | revise(folder: cli.File, filed: cli.File)  // print the changes to claims that were filed
  | stock(folder: cli.File)                    // print what's unsold at the start of the day
  | counts(folder: cli.File)                   // print what each earlier count changed

Options is cli.Cli { as_of as "--as-of DATE", command as "COMMAND" }

type BadSheet { message: Text }

fn read_sheet<T: Csv + Owned>(path: Path) -> List<T> {
  text = io.read_text(path)
  read_rows<T>(text) catch e { fail BadSheet { message: "{path}: {e}" } }
}

// This looks for the name first, since reading a link whose target has gone fails as `:missing`
// too.
fn read_sheet_if_any<T: Csv + Owned>(path: Path) -> List<T> {
  if io.exists(path) { read_sheet(path) } else { [] }
}

// Only the counts may be left out, since a missing list of sales would pass for unsold stock.
fn read_records(folder: Path) -> Records {
  Records {
    agreements: read_sheet("{folder}/agreements.csv"),
    announcements: read_sheet("{folder}/announcements.csv"),
    lots: read_sheet("{folder}/lots.csv"),
    sales: read_sheet("{folder}/sales.csv"),
    transfers: read_sheet("{folder}/transfers.csv"),
    customer_returns: read_sheet("{folder}/customer_returns.csv"),
    supplier_returns: read_sheet("{folder}/supplier_returns.csv"),
    counts: read_sheet_if_any("{folder}/counts.csv"),
  }
}

fn today() -> Date { zone.local(system.time_zone()).to_local(Clock.now()).date }

data Answer { output: Text, skipped: List<Skipped>, unknown_suppliers: List<Text> }

fn answer<T, E>(
  folder: cli.File,
  find: fn(Records) -> Report<T> fails E,
  write: fn([T]) -> Text,
) -> Answer {
  records = read_records(folder.path())
  Report { lines, skipped } = find(records)
  Answer { output: write(lines), skipped, unknown_suppliers: unknown_suppliers(records) }
}

fn run(options: Options) -> Answer {
  as_of = options.as_of else today()
  on_shortage: OnShortage = if options.skip_short { :skip } else { :refuse }
  match options.command {
    :claims(folder) =>
      answer(folder, records => report_claims(records, as_of, on_shortage), write_rows)
    :lots(folder) =>
      answer(folder, records => report_claims(records, as_of, on_shortage), write_lot_totals)
    :suppliers(folder) =>
      answer(folder, records => report_claims(records, as_of, on_shortage), write_supplier_totals)
    :revise(folder, file) => {
      filed = read_sheet<Claim>(file.path())
      answer(
        folder,
        records => report_revisions(filed, records, as_of, on_shortage),
        write_revisions,
      )
    }
    :stock(folder) =>
      answer(folder, records => report_holdings(records, as_of, on_shortage), write_rows)
    :counts(folder) =>
      answer(folder, records => report_corrections(records, as_of, on_shortage), write_rows)
  }
}

// Returns false if a warning was lost, which `Log.line` wouldn't tell us.
fn warn_of_skipped(skipped: [Skipped]) -> Bool {
  for each in skipped {
    line = system.unquoted_line("pricedrop: warning: skipped {each.item}: {each.problem}")
    if Stderr.write("{line}\n") is :failed(_) { return false }
  }

  true
}

fn report(exit_code: u8, message: Str) -> u8 {
  io.report(exit_code, "pricedrop: {system.unquoted_line(message)}")
}

fn main() -> u8 {
  options = cli.read<Options>("pricedrop") catch e { return cli.report(e) }
  found = run(options) catch e {
    return match e {
      Problem(problem) => report(1, "{problem}")
      BadSheet(bad) => report(1, bad.message)
      io.Error(unread) => report(2, unread.unquoted())
      zone.UnknownZone(unknown) => report(2, "{unknown}")
    }
  }

  io.with_stdout(add => add(found.output)) catch e {
    _ = warn_of_skipped(found.skipped)  // Some of the output may have been read.
    return report(3, "the output is incomplete: {e}")
  }

  if not warn_of_skipped(found.skipped) { return report(3, "the warnings are incomplete") }
  for name in found.unknown_suppliers {
    Log.line("pricedrop: warning: no lot is from the supplier {system.unquoted_line(name)}")
  }

  0
}
