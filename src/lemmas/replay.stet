// Shows that playing sorted events a day at a time plays just those that are due.
part of replay

// The first `done` events are those before this day.
spec fn splits_at(events: [Event], done: Int, day: Date) -> Bool {
  0 <= done <= events.size
    and (every event in events[..done] { event.day < day })
    and every event in events[done..] { event.day >= day }
}

spec fn is_due(event: Event, day: Date) -> Bool {
  event.day < day or (event.day == day and event.phase == :cut)
}

proof fn played_in_turn(first: [Event], second: [Event], start: Stock, middle: Stock, end: Stock) {
  require has_bought_and_cut(first, start, middle), has_bought_and_cut(second, middle, end)
  claim has_bought_and_cut(first + second, start, end)
}

proof fn next_day_is_whole(events: [Event], start: Int, end: Int, morning: Date) {
  require is_chronological(events)
    and counts_agree(events)
    and every event in events { event.is_sound() }
  require splits_at(events, start, morning) and start < end <= events.size
  require every event in events[start..end] { event.day == events[start].day }
  require end == events.size or events[end].day != events[start].day
  claim morning <= events[start].day and splits_at(events, start, events[start].day)
  claim every event in events { event.day < morning or event.day >= events[start].day }
  claim every event in events[end..] { event.day > events[start].day }
  claim is_chronological(events[start..end]) and counts_agree(events[start..end])
  claim every event in events[start..end] { event.is_sound() }
}

proof fn cuts_come_first(today: [Event], cuts: Int) {
  require is_chronological(today) and counts_agree(today)
  require every event in today { event.is_sound() and event.day == today[0].day }
  require cuts == today.partition_point(event => event.phase == :cut)
  claim every event in today[..cuts] {
    event.is_sound()
      and event.day == today[0].day
      and event.phase == :cut
      and event.action is :cut(_)
  }

  claim every event in today[cuts..] {
    event.is_sound() and event.day == today[0].day and event.phase != :cut
  }

  claim is_chronological(today[cuts..]) and counts_agree(today[cuts..])
}

proof fn up_to_the_cuts(events: [Event], start: Int, done: Int, end: Int, day: Date) {
  require splits_at(events, start, day) and start <= done <= end <= events.size
  require every event in events[start..done] { event.day == day and event.phase == :cut }
  require every event in events[done..end] { event.day == day and event.phase != :cut }
  require every event in events[end..] { event.day > day }
  claim every event in events[..done] { is_due(event, day) }
  claim every event in events[done..] { not is_due(event, day) }
}

proof fn rest_of_the_day(events: [Event], start: Int, end: Int, day: Date, until: Date) {
  require 0 <= start <= end <= events.size and day < until
  require every event in events { event.is_sound() }
  require every event in events[..start] { is_due(event, day) }
  require every event in events[start..end] { event.day == day }
  require every event in events[end..] { event.day > day }
  claim is_day_of(events[start..end], events, day)
  claim day.plus_days(1) is some(morning) and morning <= until and splits_at(events, end, morning)

  prove day.plus_days(1) is not none

  if day.plus_days(1) is some(morning) {
    prove every other: Date { (other < morning) == (other <= day) }
    only_earlier_days_move(events, start, day)
    only_earlier_days_move(events, end, morning)
    prove events[..end] == events[..start] + events[start..end]
  }
}

proof fn only_earlier_days_move(events: [Event], done: Int, day: Date) {
  require 0 <= done <= events.size and every event in events { event.is_sound() }
  require every event in events[..done] { is_due(event, day) }
  require every event in events[done..] { event.day >= day }
  claim every place: Place {
    net_change(events, place, day) == change_by(events[..done], place)
  }
}

proof fn only_the_due_count(events: [Event], done: Int, day: Date) {
  require 0 <= done <= events.size and every event in events { event.is_sound() }
  require every event in events[..done] { is_due(event, day) }
  require every event in events[done..] { not is_due(event, day) }
  claim every lot: Lot {
    times_bought(events[..done], lot)
      == if lot.bought < day { times_bought(events, lot) } else { 0 }
  }

  claim every cut: Cut {
    times_cut(events[..done], cut) == if cut.day <= day { times_cut(events, cut) } else { 0 }
  }
}

proof fn bought_in_order(events: [Event]) {
  require is_chronological(events) and every event in events { event.is_sound() }
  claim is_earliest_first(purchases(events))
  claim every lot in purchases(events) {
    any event in events { event.action == :buy(lot) }
  }

  if events.size > 0 { bought_in_order(events[..events.size - 1]) }
}
