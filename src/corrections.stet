// Lists what each of the stores' counts changed in the books.
import time { Date }
import ./books { is_true_shortage }
import ./problem { Problem }
import ./records { Records }
import ./replay { replay }
import ./stock { Correction }
import ./timeline { timelines }
import ./validation { is_consistent, validate }

// Returns a line for each count before `as_of`, by day and then id. It fails with a `Problem` if
// the records contradict each other.
pub fn find_corrections(records: Records, as_of: Date) -> List<Correction> {
  claim if succeeds { is_consistent(records) }
  claim if fails Problem(problem) {
    not is_consistent(records) or is_true_shortage(problem, records)
  }

  validate(records)
  var corrections = List<Correction>()
  for item, events in timelines(records) {
    corrections.extend(replay(item, events, as_of).corrections)
  }

  corrections.sort_by(each => (each.counted, each.id[..]))
  corrections
}
