// Writes a show as the list that the controller loads, with a line for each trigger and each flash.
import ./firmware { Instant }
import ./schedule { Shot }

pub const header = "tick,event,valve\n"

// Lists a picture's triggers in the order that they're sent, and then its flash.
pub fn text(shots: [Shot], instant: Instant) -> Text {
  var list = ""
  for shot in shots { list.add("{instant - shot.lead},fire,{shot.valve}\n") }
  list + "{instant},flash,\n"
}
