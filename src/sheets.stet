// Reads and writes the library's records and results as CSV, with a column for each field.
import csv { Csv }
import format
import ./claims { Claim }
import ./records { Money }
import ./revisions { Revision }
import ./totals { totals_by_lot, totals_by_supplier }

// Spaces around a cell are dropped, so that they can't make one supplier or item look like two.
pub fn read_rows<T: Csv + Owned>(text: Str) -> List<T> {
  csv.decode<T>(text, ',', csv.RecordOptions { trim_cells: true, unescape_formulas: true })
}

// No cell can run as a formula in a spreadsheet. `read_rows` reads the rows back as they were,
// apart from any spaces around a name.
pub fn write_rows<T: Csv>(rows: [T]) -> Text {
  var sheet = csv.Writer.for_people(',', line_ending: :lf)
  sheet.write_header<T>()
  for row in rows {
    sheet.write_record(row) catch _ { panic("every field fits in a cell") }
  }

  sheet.take_text()
}

data LotRow is Csv { supplier: Text, lot: Text, amount: Money }

pub fn write_lot_totals(claims: [Claim]) -> Text {
  write_rows(totals_by_lot(claims)
    .map(((supplier, lot), amount) => LotRow { supplier, lot, amount }))
}

data SupplierRow is Csv { supplier: Text, amount: Money }

pub fn write_supplier_totals(claims: [Claim]) -> Text {
  write_rows(totals_by_supplier(claims).map((supplier, amount) => SupplierRow { supplier, amount }))
}

data RevisionRow is Csv { revision: format.Flat<Revision>, adjustment: Money }

pub fn write_revisions(revisions: [Revision]) -> Text {
  write_rows(revisions.map(each => RevisionRow {
    revision: format.Flat { value: each },
    adjustment: each.adjustment(),
  }))
}
