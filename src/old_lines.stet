// The limit on a pay line's age. A date that's past it is more likely mistyped than late.
import ./evidence { Evidence }
import ./timesheet { Shift, Week }

const max_age_in_days = 182

pub fn is_old(shift: Shift, week: Week) -> Bool {
  claim result == (week.day_number() - shift.date.day_number() > 182)

  shift.date.day_number() < week.day_number() - max_age_in_days
}

// A correction may be of any age.
pub fn is_too_old(shift: Shift, evidence: Evidence) -> Bool {
  spec age_in_days = evidence.week.day_number() - shift.date.day_number()
  claim result == (age_in_days > 182 and not evidence.own.freed.has(shift))

  is_old(shift, evidence.week) and not evidence.own.freed.has(shift)
}
