import ./samples { agreement, announcement, cut_on, day, lot }

test "the window covers the days before the cut, and not its own day" {
  cut = cut_on(40, 8.50)
  expect cut.drop("Acme", day(9), 10) == 0
  expect cut.drop("Acme", day(10), 10) == 1.50
  expect cut.drop("Acme", day(39), 10) == 1.50
  expect cut.drop("Acme", day(40), 10) == 0
  expect cut.drop("Acme", day(41), 10) == 0
}

test "a cheap unit, or another supplier's, earns nothing" {
  cut = cut_on(40, 8.50)
  expect cut.drop("Acme", day(20), 8.51) == 0.01
  expect cut.drop("Acme", day(20), 8.50) == 0
  expect cut.drop("Acme", day(20), 7) == 0
  expect cut.drop("Bolt", day(20), 10) == 0
}

test "a rise or a repeated price alone isn't a cut, in whatever order they're listed" {
  announcements = [
    announcement(20, 9),
    announcement(40, 8.50),
    announcement(10, 8),
    announcement(30, 9),
  ]
  expect find_cuts(announcements, [agreement(30)], []) == [cut_on(10, 8), cut_on(40, 8.50)]
}

test "a dearer lot shows a cut from the day of one announcement until the day before the next" {
  bought = each(9, 10, 19, 20)
  price: Price = each(8, 9)
  announcements = [announcement(20, price), announcement(10, 8), announcement(20, price)]
  cuts = find_cuts(announcements, [agreement(30)], [lot("L1", bought, 1, 9.01)])
  expect cuts[1..] == if bought is 10 | 19 { [cut_on(20, price)] } else { [] }
}

test "a lot at the new price, of another item or from another supplier shows no cut" {
  lots = [
    lot("L1", 15, 1, 9),
    lot("L2", 15, 1, 10, item: "mug"),
    lot("L3", 15, 1, 10, supplier: "Bolt"),
  ]

  expect find_cuts([announcement(10, 8), announcement(20, 9)], [agreement(30)], lots)
    == [cut_on(10, 8)]
}

test "each supplier and item has its own run of prices" {
  announcements = [
    announcement(1, 1, supplier: "Bolt"),
    announcement(2, 2, item: "mug"),
    announcement(3, 9),
  ]
  expect find_cuts(announcements, [agreement(30)], []).map(cut => cut.price) == [2, 9]
}

test "a cut has the window of the agreement that's in force on its day" {
  agreements = [agreement(60, starts: 30), agreement(15, starts: 10, ends: 20)]
  announcements = [
    announcement(9, 9),
    announcement(10, 8),
    announcement(20, 7),
    announcement(21, 6),
    announcement(30, 5),
  ]
  expect find_cuts(announcements, agreements, [])
    == [cut_on(10, 8, 15), cut_on(20, 7, 15), cut_on(30, 5, 60)]
}
