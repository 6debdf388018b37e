// Lists what each of the stores' counts changed in the books.
import time { Date }
import ./problem { Problem }
import ./records { Records }
import ./reports { OnShortage, Report, join, refuses_rightly, report_each_item, skips_rightly }
import ./routes { Routes }
import ./stock { Correction }
import ./timeline { timelines }
import ./validation { is_consistent }

// Returns a line for each count before `as_of`, by day and then id. It fails with a `Problem` if
// the records contradict each other.
pub fn find_corrections(records: Records, as_of: Date) -> List<Correction> {
  claim if succeeds { is_consistent(records) }
  claim if fails Problem(problem) { refuses_rightly(problem, :refuse, records) }
  claim if succeeds {
    report_corrections(records, as_of, :refuse) returns report
      and result == report.lines
      and report.skipped.is_empty()
  }

  report_corrections(records, as_of, :refuse).lines
}

// This is `find_corrections`, for a caller that may want short items skipped.
pub fn report_corrections(
  records: Records,
  as_of: Date,
  on_shortage: OnShortage,
) -> Report<Correction> {
  claim if fails Problem(problem) { refuses_rightly(problem, on_shortage, records) }
  claim if succeeds {
    skips_rightly(result.skipped, on_shortage, records, timelines(records), Routes(records), as_of)
  }

  items = report_each_item(records, as_of, on_shortage, (stock, _) => stock.corrections)
  var report = join(items)
  report.lines.sort_by(each => (each.counted, each.id[..]))
  report
}
