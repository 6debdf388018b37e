// Lists what each of the stores' counts changed in the books.
import time { Date }
import ./books { is_true_shortage }
import ./problem { Problem }
import ./records { Records }
import ./replay { replay }
import ./routes { Routes }
import ./shortages { OnShortage, Report, Skipped, are_the_short_items, is_skipped, replay_or_skip }
import ./stock { Correction }
import ./timeline { timelines }
import ./validation { is_consistent, validate }

// Returns a line for each count before `as_of`, by day and then id. It fails with a `Problem` if
// the records contradict each other.
pub fn find_corrections(records: Records, as_of: Date) -> List<Correction> {
  claim if succeeds { is_consistent(records) }
  claim if fails Problem(problem) {
    not is_consistent(records) or is_true_shortage(problem, records)
  }

  claim if succeeds {
    report_corrections(records, as_of, :refuse) returns report
      and result == report.lines
      and report.skipped.is_empty()
  }

  report_corrections(records, as_of, :refuse).lines
}

// This is `find_corrections`, for a caller that may want short items skipped.
pub fn report_corrections(
  records: Records,
  as_of: Date,
  on_shortage: OnShortage,
) -> Report<Correction> {
  claim if succeeds { is_consistent(records) }
  claim if fails Problem(problem) {
    not is_consistent(records) or (on_shortage == :refuse and is_true_shortage(problem, records))
  }

  claim if succeeds { on_shortage == :skip or result.skipped.is_empty() }
  claim if succeeds {
    are_the_short_items(result.skipped, records, timelines(records), Routes(records), as_of)
  }

  routes = validate(records)
  var corrections = List<Correction>(), skipped = List<Skipped>()
  by_item = timelines(records)
  for item, events in by_item {
    invariant on_shortage == :skip or skipped.is_empty()
    invariant every each in skipped {
      not _rest.has(each.item) and each.is_short(records, by_item, routes, as_of)
    }

    invariant every other, own in by_item {
      _rest.has(other) or is_skipped(skipped, other) or replay(other, own, routes, as_of) returns _
    }

    stock = replay_or_skip(item, events, routes, as_of, on_shortage, edit skipped) else continue
    corrections.extend(stock.corrections)
  }

  corrections.sort_by(each => (each.counted, each.id[..]))
  Report(corrections, skipped)
}
