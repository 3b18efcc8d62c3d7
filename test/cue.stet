// Checks cues, SHOW and CANCEL on the built server, at their largest and when its memory is full.
import net
import ./harness { Client, with_server }
import ./load {
  Crowd, LoudPlayer, expect_connected, fill_memory, join_loudly, late_bar, open_late_voice,
  queue_wide_calls, queue_wide_cues, stall_with_rests_owed,
}

// A voice has 32 of the widest calls waiting, and the server is as busy as it can be. The voice can
// still be closed, either way, and nobody is disconnected.
fn check_closing_with_cues(port: net.Port, is_leaving: Bool) {
  var filler = open_late_voice(port)
  crowd = Crowd(port)
  var soloist = Client(port), performer = Client(port)
  queue_wide_calls(port, crowd, edit soloist, edit performer)
  queue_wide_cues(port, crowd, edit performer)

  var others = List<LoudPlayer>(), spares = List<Text>()
  while join_loudly(port, others.size) is some(other) { others.push(other) }
  fill_memory(edit filler)
  for edit other in others { spares.append(other.open_spare_voices(late_bar)) }
  stall_with_rests_owed(edit others, edit soloist, crowd.names, spares)

  if is_leaving { _ = take soloist } else { soloist.call("2 CLOSE solo", "2 OK") }
  replaced = crowd.names.map(name => "{name}=replaced").join(" ")
  for bar in 0..32 {
    performer.expect_line("{bar} MISSED {bar} solo=closed lead=playing {replaced}")
  }

  expect_connected(edit performer, others)
}

fn main() {
  with_server("36M", port => check_closing_with_cues(port, is_leaving: false))
  with_server("36M", port => check_closing_with_cues(port, is_leaving: true))
}
