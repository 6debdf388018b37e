// Builds a report from each item's stock. An item that's short either stops everything, or is left
// out while the others go on.
import time { Date }
import ./event_balances { counts_agree }
import ./problem { Problem }
import ./record_balances { is_true_shortage }
import ./records { Records }
import ./replay { replay }
import ./routes { Routes }
import ./stock { Stock }
import ./timeline { Event, events_of, is_chronological, timelines }
import ./validation { is_consistent, validate }

pub type OnShortage = refuse | skip

// `problem` is the refusal that the item would have had alone.
pub data Skipped { item: Text, problem: Problem }

// The lines for the items that aren't short, and the items that were skipped, in order of name.
pub data Report<T> { lines: List<T>, skipped: List<Skipped> }

// A report whose lines are still grouped by item.
pub data ItemReports<T> { lines: Map<Text, List<T>>, skipped: List<Skipped> }

// Validates the records, replays each item up to `day`, and has `lines_of` report on its stock.
// Only one item's stock is in memory at a time.
pub fn report_each_item<T: Copy + Equal + Owned>(
  records: Records,
  day: Date,
  on_shortage: OnShortage,
  lines_of: fn(Stock, Str) -> List<T>,
) -> ItemReports<T> {
  claim if fails Problem(problem) { refuses_rightly(problem, on_shortage, records) }
  claim if succeeds {
    skips_rightly(result.skipped, on_shortage, records, timelines(records), Routes(records), day)
  }

  // A caller's proof can only use the claims of calls that are known to return.
  claim if succeeds { timelines(records) returns _ and Routes(records) returns _ }

  // Each item that isn't skipped has the lines for its own stock.
  claim if succeeds {
    every item: Text {
      result.lines.has(item)
        == (timelines(records).has(item) and not is_skipped(result.skipped, item))
    }
  }

  claim if succeeds {
    every item, own in result.lines {
      report_item(
        item,
        events_of(timelines(records), item),
        Routes(records),
        day,
        lines_of,
      ) returns made and identical(own, made)
    }
  }

  routes = validate(records)
  by_item = timelines(records)
  var lines = Map<Text, List<T>>(), skipped = List<Skipped>()
  for item, events in by_item {
    invariant on_shortage == :skip or skipped.is_empty()
    invariant every each in skipped {
      not _rest.has(each.item) and each.is_short(records, by_item, routes, day)
    }

    invariant every other: Text {
      lines.has(other)
        == (by_item.has(other) and not _rest.has(other) and not is_skipped(skipped, other))
    }

    invariant every other, own in lines {
      report_item(other, events_of(by_item, other), routes, day, lines_of) returns made
        and identical(own, made)
    }

    own = report_item(item, events, routes, day, lines_of) catch problem {
      if on_shortage == :refuse { fail problem }
      skipped.push(Skipped { item, problem })
      continue
    }

    lines[item] = own
  }

  prove every item, events in by_item {
    is_skipped(skipped, item) or replay(item, events, routes, day) returns _
  }

  spec unsorted = skipped
  skipped.sort_by(each => each.item[..])
  prove every item: Text { is_skipped(skipped, item) == is_skipped(unsorted, item) }
  prove every each in skipped { each.is_short(records, by_item, routes, day) }
  ItemReports { lines, skipped }
}

fn report_item<T: Owned>(
  item: Str,
  events: [Event],
  routes: Routes,
  day: Date,
  lines_of: fn(Stock, Str) -> List<T>,
) -> List<T> {
  proved require is_chronological(events) and every event in events { event.is_sound() }
  proved require counts_agree(events)

  lines_of(replay(item, events, routes, day), item)
}

pub fn join<T: Copy + Equal + Owned>(take items: ItemReports<T>) -> Report<T> {
  claim identical(result.lines, all_lines(old items.lines))
    and identical(result.skipped, old items.skipped)

  var lines = List<T>()
  for _, own in take items.lines { lines.append(own) }
  Report { lines, skipped: items.skipped }
}

pub spec fn is_skipped(skipped: [Skipped], item: Str) -> Bool {
  any each in skipped { each.item == item }
}

// The item's own replay is refused with this problem, and the records bear it out.
spec fn Skipped.is_short(
  self,
  records: Records,
  by_item: Map<Text, List<Event>>,
  routes: Routes,
  day: Date,
) -> Bool {
  replay(@item, events_of(by_item, @item), routes, day) fails Problem(problem)
    and problem == @problem
    and problem.reason is :too_few(_, item, _, _)
    and item == @item
    and is_true_shortage(problem, records)
}

// The records are consistent, and just the short items were skipped, if that was asked for.
pub spec fn skips_rightly(
  skipped: [Skipped],
  on_shortage: OnShortage,
  records: Records,
  by_item: Map<Text, List<Event>>,
  routes: Routes,
  day: Date,
) -> Bool {
  is_consistent(records)
    and (on_shortage == :skip or skipped.is_empty())
    and (every each in skipped { each.is_short(records, by_item, routes, day) })
    and every item, events in by_item {
      is_skipped(skipped, item) or replay(item, events, routes, day) returns _
    }
}

pub spec fn refuses_rightly(problem: Problem, on_shortage: OnShortage, records: Records) -> Bool {
  not is_consistent(records) or (on_shortage == :refuse and is_true_shortage(problem, records))
}

pub spec fn all_lines<T: Copy + Owned>(by_item: Map<Text, List<T>>) -> [T] {
  by_item.entry_list().map(entry => entry.value).flat_map(own => own)
}

// A total that only one item's lines add to is the same for the whole report as for that item.
pub proof fn one_items_total<T: Copy + Owned>(
  by_item: Map<Text, List<T>>,
  item: Text,
  f: fn(T) -> Int,
) {
  require every other, own in by_item {
    other == item or every line in own { f(line) == 0 }
  }

  claim all_lines(by_item).sum(f) == if by_item.get(item) is some(own) { own.sum(f) } else { 0 }

  entries = by_item.entry_list()
  sum_by_pieces(all_lines(by_item), entries.map(entry => entry.value), f)
  prove every entry in entries { entry.key == item or entry.value.sum(f) == 0 }
}
