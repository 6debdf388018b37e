// Decides whether an item that's short stops everything, or is left out while the others go on.
import time { Date }
import ./books { is_true_shortage }
import ./problem { Problem }
import ./records { Records }
import ./replay { replay }
import ./routes { Routes }
import ./shelves { counts_agree }
import ./stock { Stock }
import ./timeline { Event, events_of, is_in_order }

pub type OnShortage = refuse | skip

// `problem` is the refusal that the item would have had alone.
pub data Skipped { item: Text, problem: Problem }

// The lines for the items that aren't short, and the items that were skipped, in order of name.
pub data Report<T> { lines: List<T>, skipped: List<Skipped> }

internal fn Report.new<T>(take lines: List<T>, take skipped: List<Skipped>) -> Report<T> {
  claim identical(result.lines, old lines) and is_permutation(result.skipped, old skipped)
  claim every item: Text {
    is_skipped(result.skipped, item) == is_skipped(old skipped, item)
  }

  skipped.sort_by(each => each.item[..])
  Report { lines, skipped }
}

pub spec fn is_skipped(skipped: [Skipped], item: Str) -> Bool {
  any each in skipped { each.item == item }
}

// The item's own replay is refused with this problem, and the records bear it out.
internal spec fn Skipped.is_short(
  self,
  records: Records,
  by_item: Map<Text, List<Event>>,
  routes: Routes,
  day: Date,
) -> Bool {
  replay(@item, events_of(by_item, @item), routes, day) fails Problem(problem)
    and problem == @problem
    and problem.reason is :too_few(_, item, _, _)
    and item == @item
    and is_true_shortage(problem, records)
}

pub spec fn are_the_short_items(
  skipped: [Skipped],
  records: Records,
  by_item: Map<Text, List<Event>>,
  routes: Routes,
  day: Date,
) -> Bool {
  (every each in skipped { each.is_short(records, by_item, routes, day) })
    and every item, events in by_item {
      is_skipped(skipped, item) or replay(item, events, routes, day) returns _
    }
}

// Returns the item's stock at the start of `day`, or none if it adds the item to `skipped`.
pub fn replay_or_skip(
  item: Str,
  events: [Event],
  routes: Routes,
  day: Date,
  on_shortage: OnShortage,
  edit skipped: List<Skipped>,
) -> Stock? {
  proved require is_in_order(events) and every event in events { event.is_sound() }
  proved require counts_agree(events)
  claim if fails Problem(problem) {
    on_shortage == :refuse
      and replay(item, events, routes, day) fails Problem(own)
      and problem == own
  }

  claim if succeeds {
    if result is some(stock) {
      replay(item, events, routes, day) returns own
        and identical(stock, own)
        and skipped == old skipped
    } else {
      on_shortage == :skip
        and replay(item, events, routes, day) fails Problem(problem)
        and skipped == old skipped + [Skipped { item, problem }]
    }
  }

  claim if succeeds {
    every other: Text {
      is_skipped(skipped, other)
        == (is_skipped(old skipped, other) or (result is none and other == item))
    }
  }

  replay(item, events, routes, day) catch problem {
    if on_shortage == :refuse { fail problem }
    skipped.push(Skipped { item, problem })
    return none
  }
}
