// All that the lines of one branch's file are checked against.
import ./payments { Paid }
import ./sightings { Sightings }
import ./timeline { Timeline }
import ./timesheet { Shift, Week }

// The first three are the same for every branch in the run.
pub data Evidence {
  week: Week,
  sightings: read Sightings,  // of the whole run's pay lines
  paid: read Paid,
  own: OwnLines,
}

// One branch's lines, which only its own are checked against.
pub data OwnLines {
  timeline: Timeline,
  reversals: Sightings,
  freed: Set<Shift>,  // Its reversal lines match these shifts' payments.
}

pub spec fn Evidence.is_still_paid(self, shift: Shift) -> Bool {
  @paid.has(shift) and not @own.freed.has(shift)
}
