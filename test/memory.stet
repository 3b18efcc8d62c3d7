// Checks the built server when its memory, or a connection's, is full.
import net
import ./band { Band, expect_connected, open_late_voice }
import ./harness { Client, max_line_size, with_server }
import ./load { Crowd, Solo, each_is, fill_memory }

// Once patterns have filled the server's memory, it refuses more, and what's there still plays.
fn check_full_memory(port: net.Port) {
  var client = Client(port)
  fill_memory(edit client)
  client.send("3 CREDIT full0 1")
  notes = client.read_to("2 OK 0") + client.read_to("3 OK 1")
  if notes != 4000 { panic("a full server sent {notes} notes") }
}

// Leaves 256 calls unfinished, each of which names the whole crowd and waits only for one of the
// soloist's voices. Together they're larger than a connection's memory.
fn make_wide_calls(crowd: Crowd, edit soloist: Client, edit performer: Client) {
  everyone = each_is(crowd.names, "a", ";")
  for v in 0..256 {
    soloist.call("1 OPEN solo{v} 0", "1 OK 0")
    performer.call("{v} SET solo{v}=a;{everyone}", "{v} WAIT 0")
  }

  performer.call("last SET {everyone}", "last WAIT 0")
}

// Reads the answers to those calls, in any order.
fn expect_wide_calls_missed(crowd: Crowd, edit performer: Client, outcome: Str) {
  others = each_is(crowd.names, "replaced", " ")
  answers = List.filled_by(256, _ => performer.connection.read_line(4 * max_line_size).utf8_lossy())
  expected = List.filled_by(256, v => "{v} MISSED 0 solo{v}={outcome} {others}")
  if answers.sorted() != expected.sorted() { panic("the wide calls weren't each {outcome} once") }
}

// However much is waiting for a player, its voices close and the calls finish when it disconnects.
fn check_leaving_wide_calls(port: net.Port) {
  crowd = Crowd(port)
  var soloist = Client(port), performer = Client(port)
  make_wide_calls(crowd, edit soloist, edit performer)
  soloist.disconnect()
  expect_wide_calls_missed(crowd, edit performer, "closed")
  performer.call("1 OPEN solo0 0", "1 OK 0")
}

// One edit can replace all of those calls.
fn check_replacing_wide_calls(port: net.Port) {
  crowd = Crowd(port)
  var soloist = Client(port), performer = Client(port)
  make_wide_calls(crowd, edit soloist, edit performer)
  parts = List.filled_by(256, v => "solo{v}=b")
  soloist.call("2 SET {parts.join(";")}", "2 WAIT 0")
  expect_wide_calls_missed(crowd, edit performer, "replaced")
}

// Whatever the server lets in, it can carry. With all the connections and patterns that it accepts,
// and all but a few of its players stalled, those few can still play and close their voices, and
// nobody is disconnected.
fn check_stalled_players(port: net.Port, at_least: Int) {
  first = open_late_voice(port)
  var solo = Solo(port), band = Band(port, first)
  if band.players.size < at_least {
    panic("the server only had room for {band.players.size} more players")
  }

  band.fill()
  var player = band.players.remove(0)
  for edit other in band.players {
    other.stall()
    player.play_bar()
  }

  solo.soloist.call("2 CLOSE solo", "2 OK")
  expect_connected(edit solo.soloist, band.players)
}

// Every way that a voice's waiting edits can end without a SET.
type Ending = disconnect | close | play

// A full server only refuses what would add to it. Everything else still works, even where it costs
// the most and at the busiest moment, and nobody is disconnected.
fn check_ending_on_full_server(port: net.Port, ending: Ending) {
  first = open_late_voice(port)
  var solo = Solo(port), band = Band(port, first)
  band.fill()
  band.stall_at_once()

  edit soloist = solo.soloist
  match ending {
    :disconnect => soloist.disconnect()
    :close => soloist.call("2 CLOSE solo", "2 OK")
    :play => {
      soloist.send("2 CREDIT solo 16")
      if soloist.read_to("2 OK 16") != 16 * 9999 { panic("a full server lost some notes") }
      soloist.call("3 CLOSE solo", "3 OK")
    }
  }

  solo.expect_answers(if ending is :play { "playing" } else { "closed" })
  solo.caller.call("1 OPEN solo 0", "1 OK 0")
  expect_connected(edit solo.caller, band.players)
}

fn main() {
  with_server(port => check_full_memory(port))
  with_server("256M", port => check_leaving_wide_calls(port))
  with_server("256M", port => check_replacing_wide_calls(port))
  memories: List<Setting> = ["20M", "32M", "48M", "64M", "128M"]
  for memory in memories {
    for ending in Ending.all {
      with_server(memory, port => check_ending_on_full_server(port, ending))
    }
  }

  with_server("48M", port => check_stalled_players(port, at_least: 24))
  with_server("72M", port => check_stalled_players(port, at_least: 48))
}
