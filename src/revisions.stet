// Revises claims that were filed, once late reports have been added to the records.
import time { Date }
import ./claims { Claim, find_claims, report_claims }
import ./problem { Problem }
import ./records { Lot, Money, Records }
import ./reports { OnShortage, Report, Skipped, is_skipped }

// A change to what one cut earned on one lot.
pub data Revision {
  supplier: Text,
  lot: Text,
  cut: Date,
  filed_units: Int = 0,
  revised_units: Int = 0,
  filed_amount: Money = 0,
  revised_amount: Money = 0,
}

// What the supplier owes beyond what was filed. It's negative if too much was claimed.
pub fn Revision.adjustment(self) -> Money {
  claim @filed_amount + result == @revised_amount

  @revised_amount - @filed_amount
}

// Returns what has changed since `filed`, which is every claim that stands with the suppliers. It
// fails with a `Problem` if the records contradict each other, or a filed cut is after `as_of`.
pub fn revise(filed: [Claim], records: Records, as_of: Date) -> List<Revision> {
  claim if succeeds {
    find_claims(records, as_of) returns owed and settles(result, filed, owed)
  }

  claim if succeeds {
    every line in filed { line.cut <= as_of }
  }

  report_revisions(filed, records, as_of, :refuse).lines
}

// This is `revise`, for a caller that may want short items skipped. What was filed for those
// stands, since we can't tell what they're owed, and so their lots wait for a later revision.
pub fn report_revisions(
  filed: [Claim],
  records: Records,
  as_of: Date,
  on_shortage: OnShortage,
) -> Report<Revision> {
  claim if succeeds {
    report_claims(records, as_of, on_shortage) returns owed
      and result.skipped == owed.skipped
      and settles(
        result.lines,
        filed.filter(line => not waits(line.lot, filed, records.lots, owed.skipped)),
        owed.lines.filter(line => not waits(line.lot, filed, records.lots, owed.skipped)),
      )
  }

  claim if succeeds {
    every line in filed { line.cut <= as_of }
  }

  // Nothing is handed back, or asked for, on the lots of a skipped item.
  claim if succeeds {
    every each in result.lines { not is_skipped_lot(each.lot, records.lots, result.skipped) }
  }

  // Nor on a lot that was filed under a skipped item, whatever the records now say of that lot.
  claim if succeeds {
    every line in filed {
      if is_skipped(result.skipped, line.item) {
        every each in result.lines { each.lot != line.lot }
      }
    }
  }

  validate_filed(filed, as_of)
  Report { lines: owed, skipped } = report_claims(records, as_of, on_shortage)
  waiting = waiting_lots(filed, records.lots, skipped)
  before = filed.filter(line => not waiting.has(line.lot))
  now = owed.filter(line => not waiting.has(line.lot))
  lines = differences(before, now)
  proof only_claimed_lots_are_revised(lines, before, now)
  Report { lines, skipped }
}

spec fn is_skipped_lot(id: Str, lots: [Lot], skipped: [Skipped]) -> Bool {
  any lot in lots { lot.id == id and is_skipped(skipped, lot.item) }
}

spec fn waits(id: Str, filed: [Claim], lots: [Lot], skipped: [Skipped]) -> Bool {
  is_skipped_lot(id, lots, skipped)
    or any line in filed { line.lot == id and is_skipped(skipped, line.item) }
}

// A lot's item may have been corrected or mistyped since the filing, and we can't tell which.
fn waiting_lots(filed: [Claim], lots: [Lot], skipped: [Skipped]) -> Set<Text> {
  claim every id: Text { result.has(id) == waits(id, filed, lots, skipped) }

  short = Set.of(skipped.map(each => each.item))
  var waiting = Set<Text>()
  for lot in lots {
    if short.has(lot.item) { waiting.add(lot.id) }
  }

  for line in filed {
    if short.has(line.item) { waiting.add(line.lot) }
  }

  waiting
}

fn validate_filed(filed: [Claim], as_of: Date) {
  claim if succeeds {
    every line in filed { line.cut <= as_of }
  }

  var units = 0, amount: Money = 0
  for line in filed {
    too_large = Problem { kind: :filed_claim, id: line.lot, reason: :total_too_large }
    units = units.checked_add(line.units) else fail too_large
    amount = amount.checked_add(line.amount) else fail too_large

    // Otherwise the claim would be withdrawn just because its cut wasn't looked at.
    if line.cut > as_of {
      fail Problem { kind: :filed_claim, id: line.lot, reason: :cut_after(as_of) }
    }
  }
}

// A supplier, a lot and the day of a cut.
type Subject = (Text, Text, Date)

spec fn cents_claimed_for_subject(claims: [Claim], subject: Subject) -> Int {
  claims.sum(line => if (line.supplier, line.lot, line.cut) == subject {
    line.amount.units
  } else {
    0
  })
}

spec fn units_claimed_for_subject(claims: [Claim], subject: Subject) -> Int {
  claims.sum(line => if (line.supplier, line.lot, line.cut) == subject { line.units } else { 0 })
}

spec fn cents_adjusted_for_subject(revisions: [Revision], subject: Subject) -> Int {
  revisions.sum(each => if (each.supplier, each.lot, each.cut) == subject {
    each.revised_amount.units - each.filed_amount.units
  } else {
    0
  })
}

// The revision shows what was filed for its lot and cut, and what's owed.
spec fn Revision.compares(self, filed: [Claim], owed: [Claim]) -> Bool {
  subject = (@supplier, @lot, @cut)
  @filed_units == units_claimed_for_subject(filed, subject)
    and @filed_amount.units == cents_claimed_for_subject(filed, subject)
    and @revised_units == units_claimed_for_subject(owed, subject)
    and @revised_amount.units == cents_claimed_for_subject(owed, subject)
}

// A lot and a cut have one revision if their units or their amount has changed, and otherwise none.
// What was filed, plus the adjustments, is what's owed.
spec fn settles(revisions: [Revision], filed: [Claim], owed: [Claim]) -> Bool {
  (every each in revisions { each.compares(filed, owed) })
    and revisions.all_distinct(each => (each.supplier, each.lot, each.cut))
    and every subject: Subject {
      is_same = units_claimed_for_subject(filed, subject)
          == units_claimed_for_subject(owed, subject)
        and cents_claimed_for_subject(filed, subject) == cents_claimed_for_subject(owed, subject)
      revisions.any(each => (each.supplier, each.lot, each.cut) == subject) != is_same
        and cents_claimed_for_subject(filed, subject)
            + cents_adjusted_for_subject(revisions, subject)
          == cents_claimed_for_subject(owed, subject)
    }
}

spec fn is_tally_of(revisions: Map<Subject, Revision>, filed: [Claim], owed: [Claim]) -> Bool {
  every subject: Subject {
    if revisions.get(subject) is some(each) {
      (each.supplier, each.lot, each.cut) == subject and each.compares(filed, owed)
    } else {
      units_claimed_for_subject(filed, subject) == 0
        and cents_claimed_for_subject(filed, subject) == 0
        and units_claimed_for_subject(owed, subject) == 0
        and cents_claimed_for_subject(owed, subject) == 0
    }
  }
}

fn differences(filed: [Claim], revised: [Claim]) -> List<Revision> {
  claim settles(result, filed, revised)

  var by_subject = Map<Subject, Revision>()
  for at, line in filed {
    invariant is_tally_of(by_subject, filed[..at], [])
    invariant every subject: Subject {
      cents_adjusted_for_subject(by_subject.values(), subject)
        == -cents_claimed_for_subject(filed[..at], subject)
    }

    Claim { supplier, lot, cut, .. } = line
    edit revision = by_subject.get_or_insert((supplier, lot, cut), Revision { supplier, lot, cut })
    revision.filed_units += line.units
    revision.filed_amount += line.amount
  }

  for at, line in revised {
    invariant is_tally_of(by_subject, filed, revised[..at])
    invariant every subject: Subject {
      cents_adjusted_for_subject(by_subject.values(), subject)
        == cents_claimed_for_subject(revised[..at], subject)
          - cents_claimed_for_subject(filed, subject)
    }

    Claim { supplier, lot, cut, .. } = line
    edit revision = by_subject.get_or_insert((supplier, lot, cut), Revision { supplier, lot, cut })
    revision.revised_units += line.units
    revision.revised_amount += line.amount
  }

  prove is_tally_of(by_subject, filed, revised)
  prove every key, each in by_subject {
    (each.supplier, each.lot, each.cut) == key and each.compares(filed, revised)
  }

  prove every each in by_subject.values() { each.compares(filed, revised) }
  prove every i, each in by_subject.values() {
    (each.supplier, each.lot, each.cut) == by_subject.keys()[i]
  }

  prove by_subject.values().all_distinct(each => (each.supplier, each.lot, each.cut))
  var changed = by_subject.values().filter(each => each.is_change())
  prove every each in changed { each.compares(filed, revised) }
  prove changed.all_distinct(each => (each.supplier, each.lot, each.cut))
  prove every subject: Subject {
    changed.any(each => (each.supplier, each.lot, each.cut) == subject)
      == (by_subject.get(subject) is some(found) and found.is_change())
  }

  prove every subject: Subject {
    cents_adjusted_for_subject(changed, subject)
      == cents_adjusted_for_subject(by_subject.values(), subject)
  }

  prove settles(changed, filed, revised)
  changed.sort_by(each => (each.supplier[..], each.lot[..], each.cut))
  changed
}

fn Revision.is_change(self) -> Bool {
  @filed_units != @revised_units or @filed_amount != @revised_amount
}

proof fn only_claimed_lots_are_revised(revisions: [Revision], filed: [Claim], owed: [Claim]) {
  require settles(revisions, filed, owed)
  claim every each in revisions {
    (any line in filed { line.lot == each.lot }) or any line in owed { line.lot == each.lot }
  }
}
