// Checks that a voice can be closed or silenced when very wide calls are waiting for it, the
// server is full, and every other player is stalled.
import net
import ./band { Band, expect_connected, open_late_voice }
import ./harness { Client, with_server }
import ./load { each_is, shortest_names }

pub fn check_closing(port: net.Port, cues: Int) {
  first = open_late_voice(port)
  var player = Client(port)
  closed = shortest_names[..20]
  player.call("1 OPEN keep 0", "1 OK 0")
  for name in closed { player.call("1 OPEN {name} 0", "1 OK 0") }

  var band = Band(port, first)
  band.share(shortest_names[closed.size..])
  band.cue_everyone("~", cues)

  band.fill()
  band.stall_with_rests_owed(shortest_names)
  for name in closed { player.call("x CLOSE {name}", "x OK") }
  player.call("x CREDIT keep 1", "x OK 1")
  expect_connected(edit player, band.players)
}

// The rest replaces a cue and 16 SETs, which is the most that one can. Each waits for `solo` alone.
pub fn check_silencing(port: net.Port) {
  first = open_late_voice(port)
  var player = Client(port), caller = Client(port)
  player.call("1 OPEN solo 0", "1 OK 0")
  caller.call("1 CLEAR solo", "1 OK 0")  // Having spoken, it keeps its connection.

  var band = Band(port, first)
  band.share(shortest_names)
  all = each_is(shortest_names, "~", ";")
  caller.call("0 CUE 0 solo=~;{all}", "0 WAIT 0")
  for bar in 1..=16 {
    band.performer.call("1 OPEN lead {bar}", "1 OK {bar}")
    caller.call("{bar} SET solo=~;lead=~;{all}", "{bar} WAIT {bar}")
    band.performer.call("2 CLOSE lead", "2 OK")
    band.performer.call("3 SET {all}", "3 WAIT 0")
    band.performer.expect_reply("4 CANCEL a 0", [
      "4 OK",
      "3 MISSED 0 {each_is(shortest_names, "cancelled", " ")}",
    ])
  }

  band.fill()
  band.stall_with_rests_owed(shortest_names)
  player.call("x SET solo = ~", "x WAIT 0")
  replaced = each_is(shortest_names, "replaced", " ")
  caller.expect_line("0 MISSED 0 solo=replaced {replaced}")
  for bar in 1..=16 {
    caller.expect_line("{bar} MISSED {bar} solo=replaced lead=closed {replaced}")
  }

  expect_connected(edit player, band.players)
}

// How much room is left varies from run to run, so slow/wide.stet tries many more sizes.
fn main() {
  with_server("32M", port => check_closing(port, cues: 15))
  with_server("28M", port => check_closing(port, cues: 16))
  with_server("40M", port => check_silencing(port))
  with_server("30M", port => check_silencing(port))
}
