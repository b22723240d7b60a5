// Writes a show as the list that the controller loads, with a line for each trigger and each flash.
import ./firmware { Instant }
import ./rig { Valve }
import ./schedule { Shot }

pub const header = "tick,event,valve\n"

// A picture's lines, for these triggers, each a valve and a tick, and a flash at this tick.
pub spec fn wording(triggers: [(Valve, Int)], flash: Int) -> [u8] {
  triggers.flat_map(
    ((valve, tick)) => signed_decimal(tick) + ",fire," + signed_decimal(valve) + "\n"
  )
    + signed_decimal(flash)
    + ",flash,\n"
}

// Lists a picture's triggers in the order that they're sent, and then its flash.
pub fn text(shots: [Shot], instant: Instant) -> Text {
  claim result == wording(shots.map(shot => (shot.valve, instant - shot.lead)), instant)

  var list = ""
  for shot in shots { list.add("{instant - shot.lead},fire,{shot.valve}\n") }
  list + "{instant},flash,\n"
}
