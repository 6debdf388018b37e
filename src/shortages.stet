// Decides whether an item that's short stops everything, or is left out while the others go on.
import time { Date }
import ./problem { Problem }
import ./replay { replay }
import ./shelves { counts_agree }
import ./stock { Stock }
import ./timeline { Event, is_in_order }

pub type OnShortage = refuse | skip

// `problem` is the refusal that the item would have had alone.
pub data Skipped { item: Text, problem: Problem }

// The lines for the items that aren't short, and the items that were skipped, in order of name.
pub data Report<T> { lines: List<T>, skipped: List<Skipped> }

pub fn Report.new<T>(take lines: List<T>, take skipped: List<Skipped>) -> Report<T> {
  skipped.sort_by(each => each.item[..])
  Report { lines, skipped }
}

pub spec fn is_skipped(skipped: [Skipped], item: Str) -> Bool {
  any each in skipped { each.item == item }
}

// Returns the item's stock at the start of `day`, or none if it adds the item to `skipped`.
pub fn replay_or_skip(
  item: Str,
  events: [Event],
  day: Date,
  on_shortage: OnShortage,
  edit skipped: List<Skipped>,
) -> Stock? {
  proved require is_in_order(events) and every event in events { event.is_sound() }
  proved require counts_agree(events)

  replay(item, events, day) catch problem {
    if on_shortage == :refuse { fail problem }
    skipped.push(Skipped { item, problem })
    return none
  }
}
