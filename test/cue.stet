// Checks cues, SHOW and CANCEL on the built server, at their largest and when its memory is full.
import net
import ./harness { Client, with_server }
import ./load {
  Crowd, LoudPlayer, expect_connected, fill_memory, join_loudly, late_bar, open_late_voice,
  queue_wide_calls, queue_wide_cues, stall_with_rests_owed,
}

// A voice has 32 of the widest calls waiting, and the server is as busy as it can be. The voice can
// still be closed, either way, and nobody is disconnected.
fn check_closing_with_cues(port: net.Port, is_leaving: Bool) {
  var filler = open_late_voice(port)
  crowd = Crowd(port)
  var soloist = Client(port), performer = Client(port)
  queue_wide_calls(port, crowd, edit soloist, edit performer)
  queue_wide_cues(port, crowd, edit performer)

  var others = List<LoudPlayer>(), spares = List<Text>()
  while join_loudly(port, others.size) is some(other) { others.push(other) }
  fill_memory(edit filler)
  for edit other in others { spares.append(other.open_spare_voices(late_bar)) }
  stall_with_rests_owed(edit others, edit soloist, crowd.names, spares)

  if is_leaving { _ = take soloist } else { soloist.call("2 CLOSE solo", "2 OK") }
  replaced = crowd.names.map(name => "{name}=replaced").join(" ")
  for bar in 0..32 {
    performer.expect_line("{bar} MISSED {bar} solo=closed lead=playing {replaced}")
  }

  expect_connected(edit performer, others)
}

// Each of 1,640 voices holds 16 cues that name them all, and every other connection is a
// stalled player. One of those cues can still be cancelled, and nobody is disconnected.
fn check_cancelling_widest_cue(port: net.Port) {
  var performer = open_late_voice(port), players = List<LoudPlayer>(), spares = List<Text>()
  while join_loudly(port, players.size) is some(player) { players.push(player) }

  letters = "abcdefghijklmnopqrstuvwxyzABCDEFGHIJKLMNOPQRSTUVWXYZ0123456789._-".char_list()
  names = List.filled_by(1640, n => {
    if n < letters.size {
      "{letters[n]}"
    } else {
      "{letters[n / letters.size]}{letters[n % letters.size]}"
    }
  })

  for n, name in names {
    players[n % players.size].client.call("1 OPEN {name} 0", "1 OK 0")
  }

  everyone = names.map(name => "{name}=a").join(";")
  for bar in 1..=16 {
    performer.call("{bar} CUE {bar} {everyone}", "{bar} WAIT {bar}")
  }

  fill_memory(edit performer)
  for edit player in players { spares.append(player.open_spare_voices(late_bar)) }
  stall_with_rests_owed(edit players, edit performer, names, spares)

  cancelled = names.map(name => "{name}=cancelled").join(" ")
  performer.expect_reply("x CANCEL a 8", ["x OK", "8 MISSED 8 {cancelled}"])
  expect_connected(edit performer, players)
}

fn main() {
  with_server("36M", port => check_closing_with_cues(port, is_leaving: false))
  with_server("36M", port => check_closing_with_cues(port, is_leaving: true))
  with_server("44M", port => check_cancelling_widest_cue(port))
}
