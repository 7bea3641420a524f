// What holds while `Schedule.new` is partway through the week, and the lemmas that its proof uses.
part of schedule

spec fn tally(booking: Booking, slots: [Slot], refused: [Refused], waiting: [Booking]) -> Int {
  times_granted(slots, booking) + times_refused(refused, booking) + waiting.count_of(booking)
}

// The earliest booking is last, and the ledger has passed none by without giving its time away.
spec fn is_lined_up(waiting: [Booking], ledger: Ledger) -> Bool {
  (every i in 0..waiting.size {
    every j in 0..i { waiting[i].start <= waiting[j].start }
  }) and every it in waiting { it.start >= ledger.end or is_taken(it.start, ledger.slots) }
}

// The reasons are true, and stay so, since all that's still to come starts no sooner.
spec fn are_fair(
  refused: [Refused],
  waiting: [Booking],
  ledger: Ledger,
  timetable: Timetable,
) -> Bool {
  every it in refused {
    is_true_reason(it.reason, it.booking, ledger.slots, timetable, ledger.library)
      and every later in waiting { it.booking.start <= later.start }
  }
}

// A reason stays true as the week is written on, so long as no program is put before its booking.
proof fn reasons_last(
  refused: [Refused],
  before: [Slot],
  after: [Slot],
  timetable: Timetable,
  library: Library,
) {
  require before.size <= after.size and after[..before.size] == before
  require every it in refused {
    is_true_reason(it.reason, it.booking, before, timetable, library)
  }

  require every it in refused {
    every slot in after[before.size..] {
      slot.booking() is none or slot.span.start >= it.booking.start
    }
  }

  claim every it in refused {
    is_true_reason(it.reason, it.booking, after, timetable, library)
  }

  prove after == before + after[before.size..]
}

spec fn adds_no_event(before: [Slot], after: [Slot]) -> Bool {
  before.size <= after.size
    and after[..before.size] == before
    and every slot in after[before.size..] { slot.content is not :event(_) }
}

proof fn count_slots_at(slots: [Slot], end: Int, second: Int) {
  require run_without_a_break(slots, end)
  claim slots.count(slot => slot.span.has(second)) == Int(0 <= second < end)

  if slots.last() is some(last) {
    count_slots_at(slots[..slots.size - 1], last.span.start, second)
  }
}
