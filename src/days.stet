// Splits a rider's time into working days. Each day has its own guarantee, so the days never
// overlap.
import time
import ./minutes { Minute, Minutes, Span, covers, first_minute, last_minute, minutes_per_day }

// When a working day starts, in minutes after midnight.
pub type DayStart = Int where 0 <= it < minutes_per_day

// The span begins with the day's first minute of a slot or a delivery.
pub data WorkingDay { date: time.Date, span: Span }

pub spec fn are_in_order(days: [WorkingDay]) -> Bool {
  every j in 0..days.size {
    every i in 0..j { days[i].span.end <= days[j].span.start }
  }
}

pub spec fn is_in_a_day(days: [WorkingDay], minute: Int) -> Bool {
  any day in days { day.span.start <= minute < day.span.end }
}

// The minute after the 24 hours that have this date.
pub spec fn due_to_end(date: time.Date, day_start: Int) -> Int {
  (date.day_number() + 1) * minutes_per_day + day_start
}

// Whether a day that was due to end at `due` stays open for this minute, having got that far.
pub spec fn stays_open(minute: Int, due: Int, slots: [Span], delivering: Minutes) -> Bool {
  minute < min(due, last_minute)
    or any slot in slots { slot.start < due and slot.start <= minute < slot.end }
    or (delivering.has(minute)
      and not covers(slots, minute)
      and (covers(slots, minute - 1) or delivering.has(minute - 1)))
}

// The rule for one day. It begins with work, has the date of that minute, and ends at the first
// minute that it doesn't stay open for.
pub spec fn is_whole_day(
  day: WorkingDay,
  slots: [Span],
  delivering: Minutes,
  day_start: Int,
) -> Bool {
  due = due_to_end(day.date, day_start)
  (covers(slots, day.span.start) or delivering.has(day.span.start))
    and due - minutes_per_day <= day.span.start < due
    and every minute in day.span.start..day.span.end { stays_open(minute, due, slots, delivering) }
    and not stays_open(day.span.end, due, slots, delivering)
}

// Returns the days that have a slot or a delivery, earliest first.
pub fn split(slots: [Span], delivering: Minutes, day_start: DayStart) -> List<WorkingDay> {
  claim are_in_order(result)
  claim every minute: Int {
    if covers(slots, minute) or delivering.has(minute) { is_in_a_day(result, minute) }
  }

  claim every day in result { is_whole_day(day, slots, delivering, day_start) }
  claim terminates

  booked = Minutes.of(slots)
  work = booked.union(delivering)
  overtime = delivering.without(booked)
  var days = List<WorkingDay>(), from: Minute = first_minute
  while work.first_from(from) is some(start) {
    invariant are_in_order(days), every day in days { day.span.end <= from }
    invariant every minute: Int {
      if work.has(minute) and minute < from { is_in_a_day(days, minute) }
    }

    invariant every day in days { is_whole_day(day, slots, delivering, day_start) }
    decreases last_minute - from

    day_number = (start - day_start).floor_div(minutes_per_day)
    usual_end = min((day_number + 1) * minutes_per_day + day_start, last_minute)
    end = after_overtime(after_slots(usual_end, slots), work, overtime)
    days.push(WorkingDay { date: time.Date.from_day_number(day_number), span: Span { start, end } })
    from = end
  }

  days
}

// A slot that has begun keeps its day open, even if the next day has a slot that overlaps it.
fn after_slots(usual_end: Minute, slots: [Span]) -> Minute {
  claim result >= usual_end
  claim every slot in slots {
    if slot.start < usual_end { slot.end <= result }
  }

  claim result == usual_end or any slot in slots { slot.start < usual_end and slot.end == result }

  var end = usual_end
  for slot in slots {
    if slot.start < usual_end { end = max(end, slot.end) }
  }

  end
}

// Deliveries that carry straight on from a day's work keep it open until they stop, or until a slot
// begins. A booked minute is work with or without a delivery, since rain may have stopped one.
fn after_overtime(end: Minute, work: Minutes, overtime: Minutes) -> Minute {
  claim result >= end

  run = overtime.run_at(end) else return end
  if end > first_minute and work.run_at(end - 1) is not none { run.end } else { end }
}

// Deliveries in booked minutes have no say in where a day begins or ends.
pub proof fn booked_deliveries_move_no_day(
  slots: [Span],
  busy: Minutes,
  idle: Minutes,
  day_start: DayStart,
) {
  require every minute: Int {
    covers(slots, minute) or busy.has(minute) == idle.has(minute)
  }

  spec before = split(slots, busy, day_start)
  spec after = split(slots, idle, day_start)
  claim after.size == before.size and every i in 0..before.size { after[i].span == before[i].span }

  // Both are splits of the same work, so each begins with all of the other.
  splits_start_alike(before, after, slots, busy, day_start, before.size)
  splits_start_alike(after, before, slots, busy, day_start, after.size)
}

spec fn is_split(days: [WorkingDay], slots: [Span], delivering: Minutes, day_start: Int) -> Bool {
  are_in_order(days)
    and every day in days { is_whole_day(day, slots, delivering, day_start) }
    and every minute: Int {
      if covers(slots, minute) or delivering.has(minute) { is_in_a_day(days, minute) }
    }
}

// The rules leave no choice, so two splits of the same work have the same first `count` days.
proof fn splits_start_alike(
  a: [WorkingDay],
  b: [WorkingDay],
  slots: [Span],
  delivering: Minutes,
  day_start: Int,
  count: Int,
) {
  decreases count
  require 0 <= count <= a.size
  require is_split(a, slots, delivering, day_start), is_split(b, slots, delivering, day_start)
  claim count <= b.size and every i in 0..count { a[i].span == b[i].span }

  if count > 0 {
    spec last = count - 1
    splits_start_alike(a, b, slots, delivering, day_start, last)

    // Each begins at the first work that's left, which settles its date and so its end.
    prove last < b.size and a[last].span.start == b[last].span.start
  }
}
