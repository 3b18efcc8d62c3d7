// Checks cues, SHOW and CANCEL on the built server, at their largest and when its memory is full.
import net
import tasks
import ./band { Band, expect_connected, open_late_voice }
import ./harness { Client, max_line_size, no_room, with_server }
import ./load { Duo, Solo, each_is, fill_memory, shortest_names }

// A full server takes no more cues, but those that it has can be seen and cancelled.
fn check_full_server(port: net.Port) {
  var duo = Duo(port)
  edit performer = duo.performer
  performer.call("2 CUE 9 drums = ~", "2 {no_room}")
  performer.call("2 CUE 9 nobody = ~", "2 ERR not-open nobody has no player")
  performer.call("2 CUE 9 drums = [", "2 ERR pattern drums 2 expected a sound, a rest or a group")
  performer.call("2 CUE 5 drums = ~", "2 ERR late the earliest bar that can be cued is 6")
  performer.call("3 SET drums = ~", "3 WAIT 6")
  performer.expect_reply("4 SHOW drums", [
    "4 PLAYING drums bd",
    "4 QUEUED drums 6 set ~",
    "4 QUEUED drums 8 cue sn",
    "4 OK 11/2",
  ])
  performer.expect_reply("5 CANCEL drums 8", ["5 OK", "1 MISSED 8 drums=cancelled"])
}

// On a full server, every other client asks again and again for the longest reply that SHOW has,
// and doesn't read. The voice is closed meanwhile, which frees its room, and each reply is whole.
fn check_longest_show(port: net.Port, connections: Int) {
  var player = Client(port), filler = Client(port)
  player.call("1 OPEN solo 0", "1 OK 0")
  player.call("1 OPEN lead 1", "1 OK 1")
  pattern = "{"a ".repeat(500)}{" ".repeat(max_line_size - 1030)}b"
  player.call("2 SET solo = {pattern}", "2 WAIT 0")
  player.send("3 CREDIT solo 1")
  _ = player.read_to("2 OK 0") + player.read_to("3 OK 1")

  var shown: List<Text> = ["5 PLAYING solo {pattern}"]
  for bar in 1..=32 {
    (verb, kind) = if bar <= 16 { ("SET", "set") } else { ("CUE {bar}", "cue") }
    player.call("4 {verb} solo={pattern};lead=~", "4 WAIT {bar}")
    player.call("3 CREDIT lead 1", "3 OK {bar + 1}")
    shown.push("5 QUEUED solo {bar} {kind} {pattern}")
  }

  shown.push("5 OK 1")
  fill_memory(edit filler)
  var viewers = List.filled_by(connections - 2, _ => Client(port))
  for edit viewer in viewers {
    viewer.connection.send("5 SHOW solo\n".repeat(100))
    viewer.expect_line(shown[0])
  }

  _ = tasks.sleep(3s)  // That's longer than the listener waits for a large write.
  player.call("6 CLOSE solo", "6 OK")
  filler.call("7 SET full0 = {"a ".repeat(3000)}", "7 WAIT 0")
  for edit viewer in viewers {
    loop {
      for line in shown[1..] { viewer.expect_line(line) }
      next = viewer.connection.read_line(2 * max_line_size)
      if next == "5 ERR not-open solo has no player".bytes { break }
      if next != shown[0].bytes { panic("got {next.utf8_lossy()}") }
    }
  }
}

// A voice has 32 of the widest calls waiting, and the server is as busy as it can be. The voice can
// still be closed, either way, and nobody is disconnected.
fn check_closing_with_cues(port: net.Port, is_leaving: Bool) {
  first = open_late_voice(port)
  var solo = Solo(port)
  solo.add_cues(port)

  var band = Band(port, first)
  band.fill()
  band.stall_with_rests_owed(solo.crowd.names)

  if is_leaving { solo.soloist.disconnect() } else { solo.soloist.call("2 CLOSE solo", "2 OK") }
  solo.expect_answers("closed")
  expect_connected(edit solo.caller, band.players)
}

// Each of 1,640 voices holds 16 cues that name them all, and every other connection is a
// stalled player. One of those cues can still be cancelled, and nobody is disconnected.
fn check_cancelling_widest_cue(port: net.Port) {
  var band = Band(port, open_late_voice(port))
  band.share(shortest_names)
  band.cue_everyone("a", 16)

  band.fill()
  band.stall_with_rests_owed(shortest_names)

  cancelled = each_is(shortest_names, "cancelled", " ")
  band.performer.expect_reply("x CANCEL a 8", ["x OK", "8 MISSED 8 {cancelled}"])
  expect_connected(edit band.performer, band.players)
}

fn main() {
  with_server("64M", port => check_full_server(port))
  with_server("32M", port => check_longest_show(port, connections: 24))
  with_server("36M", port => check_closing_with_cues(port, is_leaving: false))
  with_server("36M", port => check_closing_with_cues(port, is_leaving: true))
  with_server("44M", port => check_cancelling_widest_cue(port))
}
