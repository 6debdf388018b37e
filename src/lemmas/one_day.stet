// Shows that a day's events add up, however they're split into phases.
part of replay

proof fn moved_in_turn(first: [Event], second: [Event], start: Stock, middle: Stock, end: Stock) {
  require has_played(first, start, middle, []), has_played(second, middle, end, [])
  claim has_played(first + second, start, end, [])
}

proof fn one_more_played(
  batch: [Event],
  at: Int,
  start: Stock,
  middle: Stock,
  end: Stock,
  waited: [Move],
  waiting: [Move],
) {
  require 0 <= at < batch.size and has_played(batch[..at], start, middle, waited)
  require has_bought_and_cut([batch[at]], middle, end)
  require every place: Place {
    end.units_at(place) + changes(waiting, place)
      == middle.units_at(place) + changes(waited, place) + batch[at].action.change_at(place)
  }

  claim has_played(batch[..at + 1], start, end, waiting)
}

proof fn none_goes_missing(events: [Event]) {
  require every event in events { event.is_sound() }
  claim every store: Text { change_by(events, :missing(store)) == 0 }
}

// A store that loses units in one part of a day gets nothing more that day.
proof fn stays_short(events: [Event], start: Int, end: Int) {
  require is_chronological(events)
  require every event in events { event.is_sound() and event.day == events[0].day }
  require 0 <= start < end <= events.size
  require every event in events[start..end] { event.phase == events[start].phase }
  require end == events.size or events[end].phase != events[start].phase
  claim every store: Text {
    place = Place.store(store)
    if change_by(events[start..end], place) < 0 {
      change_by(events, place)
        <= change_by(events[..start], place) + change_by(events[start..end], place)
    }
  } by {
    place = Place.store(store)
    if change_by(events[start..end], place) < 0 {
      prove any event in events[start..end] { event.action.change_at(place) < 0 }
      prove every event in events[end..] { event.action.change_at(place) <= 0 }
    }
  }
}
