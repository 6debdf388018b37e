// Works out what suppliers owe a retailer when they cut the price of goods that it still has. This
// is all that other projects see. The modules in src/ do the work, and have the claims.

pub module

import csv { Csv }
import time { Date }
import ./src/claims
import ./src/corrections
import ./src/holdings
import ./src/problem
import ./src/records as given
import ./src/reports
import ./src/revisions
import ./src/sheets
import ./src/stock
import ./src/totals
import ./src/warnings

// What a retailer's analysts supply.
pub type Records = given.Records
pub type Agreement = given.Agreement
pub type Announcement = given.Announcement
pub type Lot = given.Lot
pub type Sale = given.Sale
pub type Transfer = given.Transfer
pub type CustomerReturn = given.CustomerReturn
pub type SupplierReturn = given.SupplierReturn
pub type Count = given.Count

// The types of their fields.
pub type Money = given.Money
pub type Price = given.Price
pub type Units = given.Units
pub type Quantity = given.Quantity
pub type Days = given.Days
pub type Name = given.Name

// The lines of the answers.
pub type Claim = claims.Claim
pub type Revision = revisions.Revision
pub type Holding = holdings.Holding
pub type Location = holdings.Location
pub type Correction = stock.Correction

// Why records are refused.
pub type Problem = problem.Problem
pub type Kind = problem.Kind
pub type Reason = problem.Reason

// For a caller that may want short items skipped.
pub type OnShortage = reports.OnShortage
pub type Report<T> = reports.Report<T>
pub type Skipped = reports.Skipped

// Returns the claims for the cuts up to and including `as_of`, by supplier, lot and date.
pub fn find_claims(records: Records, as_of: Date) -> List<Claim> fails Problem {
  claims.find_claims(records, as_of)
}

// Returns what has changed since `filed`, which is every claim that stands with the suppliers.
pub fn revise(filed: [Claim], records: Records, as_of: Date) -> List<Revision> fails Problem {
  revisions.revise(filed, records, as_of)
}

// Returns what's unsold at the start of `day`, at the costs that its cuts left.
pub fn find_holdings(records: Records, day: Date) -> List<Holding> fails Problem {
  holdings.find_holdings(records, day)
}

// Returns what each count before `as_of` changed, by day and then id.
pub fn find_corrections(records: Records, as_of: Date) -> List<Correction> fails Problem {
  corrections.find_corrections(records, as_of)
}

// This is `find_claims`, for a caller that may want short items skipped.
pub fn report_claims(records: Records, as_of: Date, on_shortage: OnShortage) -> Report<Claim>
    fails Problem {
  claims.report_claims(records, as_of, on_shortage)
}

// This is `revise`, for a caller that may want short items skipped.
pub fn report_revisions(
  filed: [Claim],
  records: Records,
  as_of: Date,
  on_shortage: OnShortage,
) -> Report<Revision> fails Problem {
  revisions.report_revisions(filed, records, as_of, on_shortage)
}

// This is `find_holdings`, for a caller that may want short items skipped.
pub fn report_holdings(records: Records, day: Date, on_shortage: OnShortage) -> Report<Holding>
    fails Problem {
  holdings.report_holdings(records, day, on_shortage)
}

// This is `find_corrections`, for a caller that may want short items skipped.
pub fn report_corrections(
  records: Records,
  as_of: Date,
  on_shortage: OnShortage,
) -> Report<Correction> fails Problem {
  corrections.report_corrections(records, as_of, on_shortage)
}

pub fn totals_by_supplier(lines: [Claim]) -> Map<Text, Money> { totals.totals_by_supplier(lines) }

// The keys are (supplier, lot).
pub fn totals_by_lot(lines: [Claim]) -> Map<(Text, Text), Money> { totals.totals_by_lot(lines) }

// Returns the suppliers that agreements or announcements name and no lot has, in order of name.
pub fn unknown_suppliers(records: Records) -> List<Text> { warnings.unknown_suppliers(records) }

// Reads records or claims from CSV that has a column for each field.
pub fn read_rows<T: Csv + Owned>(text: Str) -> List<T> fails csv.ParseError | csv.RecordError {
  sheets.read_rows<T>(text)
}

// Writes records, claims, holdings or corrections as CSV.
pub fn write_rows<T: Csv>(rows: [T]) -> Text { sheets.write_rows(rows) }

pub fn write_revisions(lines: [Revision]) -> Text { sheets.write_revisions(lines) }
pub fn write_supplier_totals(lines: [Claim]) -> Text { sheets.write_supplier_totals(lines) }
pub fn write_lot_totals(lines: [Claim]) -> Text { sheets.write_lot_totals(lines) }
