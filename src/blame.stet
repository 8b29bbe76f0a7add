// Who is blamed for a round's wait. lateness.stet decides that with targets, and last_plate.stet
// does without them.
import ./attempts { Attempt, Doubt, time_on_pass }
import ./events { Station }
import ./spans { Span, Spans }

// Each blamed station has one delay, in the order of the stations. Only with targets can there be
// several, and those can overlap.
pub data Blame { verdict: Verdict, delays: List<Delay> }

// The first three are without targets, and hold the position of the attempt that they're about.
pub type Verdict =
  | last(Size)             // it's known to have been the last
  | unknown(Size, Doubt)   // it may have been, but its time can't be trusted
  | nobody(Size)           // it ended last, but it's passed over, as all the others are
  | late_by(seconds: Int)  // with targets; 0 if the round isn't known to have been late

// What a station cost the table, and what's added to its Others sat. `named` is the position of the
// attempt that's named for it.
pub data Delay { station: Station, named: Size, seconds: Int, others_sat: Int }

// A plate's time on the pass, unless it's the blamed station's own and sat until it was remade.
pub spec fn chargeable_time(plate: Attempt, blamed: Station) -> Span? {
  if plate.station == blamed and plate.plate.left?.way != :picked_up { return none }
  time_on_pass(plate)
}

// Adds up how long the finished plates sat in the seconds that a station answers for.
pub fn others_sat(attempts: [Attempt], blamed: Station, during: Spans) -> Int {
  attempts.sum(attempt => {
    sat = attempt.on_pass() else return 0
    if attempt.was_remade_by(blamed) { 0 } else { during.seconds_in(sat) }
  })
}
