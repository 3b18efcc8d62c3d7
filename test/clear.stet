// Checks CLEAR on the built server, at its largest and when the memory is full.
import net
import ./band { Band, expect_connected, long_tag, open_late_voice }
import ./harness { Client, no_room, with_server }
import ./load { Duo, each_is, fill_to_the_brim, shortest_names }

// A voice can be stopped for good, however full the server is.
fn check_full_server(port: net.Port) {
  var duo = Duo(port)
  duo.performer.expect_reply("2 CLEAR drums", ["2 OK 1", "1 MISSED 8 drums=cancelled"])
  duo.performer.call("3 SET drums = ~", "3 WAIT 6")
  duo.player.call("4 CREDIT drums 7/2", "4 OK 9")
}

// A cue that another voice has played can't be cleared, nor replaced while the server is full. So
// it's heard, even after a rest.
fn check_played_cue_on_full_server(port: net.Port) {
  var client = Client(port), filler = Client(port)
  client.call("0 OPEN drums 0", "0 OK 0")
  client.call("0 OPEN bass 0", "0 OK 0")
  client.call("1 CUE 2 drums = sn; bass = c2", "1 WAIT 2")
  client.expect_reply("2 CREDIT bass 5/2", ["2 NOTE bass 2 1 c2", "2 OK 5/2"])
  _ = fill_to_the_brim(edit filler)

  client.call("3 CUE 2 drums = ~", "3 {no_room}")
  client.call("4 CLEAR drums", "4 ERR late another voice has already played the call for bar 2")
  client.call("5 SET drums = ~", "5 WAIT 0")
  client.expect_reply("6 CREDIT drums 5/2", ["5 OK 0", "6 NOTE drums 2 1 sn", "1 OK 2", "6 OK 5/2"])
}

// Each voice holds 16 SETs and 16 cues that name them all. One CLEAR withdraws all of those calls,
// and nobody is disconnected.
fn check_clearing_widest_calls(port: net.Port) {
  var band = Band(port, open_late_voice(port))
  band.share(shortest_names)
  everyone = each_is(shortest_names, "~", ";")
  for bar in 0..32 {
    verb = if bar < 16 { "SET" } else { "CUE {bar}" }
    band.performer.call("1 OPEN lead {bar}", "1 OK {bar}")  // This gives each SET its own bar.
    band.performer.call("{bar} {verb} lead=~;{everyone}", "{bar} WAIT {bar}")
    band.performer.call("1 CLOSE lead", "1 OK")
  }

  band.fill()
  band.stall_with_rests_owed([])
  band.performer.call("x CLEAR a", "x OK 32")
  for bar in 0..32 {
    band.performer.expect_line(
      "{bar} MISSED {bar} lead=closed {each_is(shortest_names, "cancelled", " ")}"
    )
  }

  band.performer.expect_reply("y SHOW b", ["y PLAYING b ~", "y OK 0"])
  expect_connected(edit band.performer, band.players)
}

// The same goes for a small server, where every player is owed an answer for every voice.
fn check_clearing_with_most_owed(port: net.Port, cues: Int) {
  var band = Band(port, open_late_voice(port))
  band.share(shortest_names)
  band.cue_everyone("~", cues)

  // This leaves a rest of the performer's waiting in each voice, ahead of the cues.
  band.fill()
  band.stall_with_rests_owed(shortest_names)
  band.performer.expect_reply("x CLEAR a", ["x OK {cues + 1}", "{long_tag} MISSED 0 a=cancelled"])
  for bar in 1..=cues {
    band.performer.expect_line("{bar} MISSED {bar} {each_is(shortest_names, "cancelled", " ")}")
  }

  expect_connected(edit band.performer, band.players)
}

fn main() {
  with_server("64M", port => check_full_server(port))
  with_server("32M", port => check_played_cue_on_full_server(port))
  with_server("48M", port => check_clearing_widest_calls(port))
  with_server("20M", port => check_clearing_with_most_owed(port, cues: 10))
  with_server("28M", port => check_clearing_with_most_owed(port, cues: 16))
}
