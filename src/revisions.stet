// Revises claims that were filed, once late reports have been added to the records.
import time { Date }
import ./claims { Claim, find_claims }
import ./problem { Problem }
import ./records { Money, Records }

// A change to what one cut earned on one lot.
pub data Revision {
  supplier: Text,
  lot: Text,
  cut: Date,
  filed_units: Int = 0,
  revised_units: Int = 0,
  filed_amount: Money = 0,
  revised_amount: Money = 0,
}

// What the supplier owes beyond what was filed. It's negative if too much was claimed.
pub fn Revision.adjustment(self) -> Money {
  claim @filed_amount + result == @revised_amount

  @revised_amount - @filed_amount
}

// Returns what has changed since `filed`, which is every claim that stands with the suppliers. It
// fails with a `Problem` if the records contradict each other, or a filed cut is after `as_of`.
pub fn revise(filed: [Claim], records: Records, as_of: Date) -> List<Revision> {
  validate_filed(filed, as_of)
  differences(filed, find_claims(records, as_of))
}

fn validate_filed(filed: [Claim], as_of: Date) {
  var units = 0, amount: Money = 0
  for line in filed {
    too_large = Problem { kind: :filed_claim, id: line.lot, reason: :total_too_large }
    units = units.checked_add(line.units) else fail too_large
    amount = amount.checked_add(line.amount) else fail too_large

    // Otherwise the claim would be withdrawn just because its cut wasn't looked at.
    if line.cut > as_of {
      fail Problem { kind: :filed_claim, id: line.lot, reason: :cut_after(as_of) }
    }
  }
}

// A supplier, a lot and the day of a cut.
type Subject = (Text, Text, Date)

spec fn claimed_cents(claims: [Claim], subject: Subject) -> Int {
  claims.sum(line => if (line.supplier, line.lot, line.cut) == subject {
    line.amount.units
  } else {
    0
  })
}

spec fn adjusted_cents(revisions: [Revision], subject: Subject) -> Int {
  revisions.sum(each => if (each.supplier, each.lot, each.cut) == subject {
    each.revised_amount.units - each.filed_amount.units
  } else {
    0
  })
}

spec fn is_keyed_by_subject(revisions: Map<Subject, Revision>) -> Bool {
  every subject, each in revisions { (each.supplier, each.lot, each.cut) == subject }
}

fn differences(filed: [Claim], revised: [Claim]) -> List<Revision> {
  // What was filed, plus the adjustments, is what's owed.
  claim every subject: Subject {
    claimed_cents(filed, subject) + adjusted_cents(result, subject)
      == claimed_cents(revised, subject)
  }

  claim every each in result {
    each.filed_units != each.revised_units or each.filed_amount != each.revised_amount
  }

  var by_subject = Map<Subject, Revision>()
  for at, line in filed {
    invariant is_keyed_by_subject(by_subject)
    invariant every subject: Subject {
      adjusted_cents(by_subject.values(), subject) == -claimed_cents(filed[..at], subject)
    }

    Claim { supplier, lot, cut, .. } = line
    edit revision = by_subject.get_or_insert((supplier, lot, cut), Revision { supplier, lot, cut })
    revision.filed_units += line.units
    revision.filed_amount += line.amount
  }

  for at, line in revised {
    invariant is_keyed_by_subject(by_subject)
    invariant every subject: Subject {
      adjusted_cents(by_subject.values(), subject)
        == claimed_cents(revised[..at], subject) - claimed_cents(filed, subject)
    }

    Claim { supplier, lot, cut, .. } = line
    edit revision = by_subject.get_or_insert((supplier, lot, cut), Revision { supplier, lot, cut })
    revision.revised_units += line.units
    revision.revised_amount += line.amount
  }

  var changed = by_subject.values().filter(each => each.is_change())
  changed.sort_by(each => (each.supplier[..], each.lot[..], each.cut))
  changed
}

fn Revision.is_change(self) -> Bool {
  @filed_units != @revised_units or @filed_amount != @revised_amount
}
