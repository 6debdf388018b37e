// Why a set of records is refused.
import time { Date }

pub table Kind    | noun: Str {
  agreement       | "agreement with"
  announcement    | "announcement by"
  lot             | "lot"
  sale            | "sale"
  transfer        | "transfer"
  customer_return | "customer return"
  supplier_return | "supplier return"
  count           | "count"
  filed_claim     | "filed claim on"
}

pub type Reason =
  | repeated_id
  | ends_before_start
  | overlaps(day: Date)
  | second_price(item: Text, day: Date)
  | second_count(item: Text, store: Text, day: Date)
  | arrives_before_leaving
  | total_too_large
  | unknown(kind: Kind, id: Text)
  | returned_too_early
  | returned_too_many
  | out_of_reach(lot: Text, store: Text, day: Date)
  | cut_after(day: Date)
  | too_few(store: Text, item: Text, day: Date, units: Int)

// `id` is the record's id, or else its supplier or its lot.
pub data Problem { kind: Kind, id: Text, reason: Reason }

Problem is Shown {
  fn text(self) -> Text { "{@kind.noun} {@id}: {@reason.explanation()}" }
}

fn Reason.explanation(self) -> Text {
  match self {
    :repeated_id => "it's listed twice"
    :ends_before_start => "it ends before it starts"
    :overlaps(day) => "two are in force on {day}"
    :second_price(item, day) => "{item} has two prices on {day}"
    :second_count(item, store, day) => "{store} has two counts of {item} on {day}"
    :arrives_before_leaving => "it arrives before it leaves"
    :total_too_large => "it makes a total too large to hold"
    :unknown(kind, id) => "there's no {kind.noun} {id}"
    :returned_too_early => "the goods go back before they were received"
    :returned_too_many => "more units go back than were received"
    :out_of_reach(lot, store, day) => "lot {lot} couldn't have reached {store} by {day}"
    :cut_after(day) => "its cut is after {day}"
    :too_few(store, item, day, units) => "{store} has only {units} of {item} left on {day}"
  }
}
