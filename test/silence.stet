// Checks that the built server lets voices be silenced when the patterns' memory is full.
import net
import tasks
import ./band { Band, expect_connected, late_bar, long_tag, open_late_voice, send_rests }
import ./harness { Client, max_line_size, no_room, with_server }
import ./load { Solo, fill_to_the_brim }

// The drums play `bd sn` and stand at 1/2, and a silent bass is at bar 0. `others` fill the memory.
type Concert { player: Client, performer: Client, others: List<Text> }

fn Concert.new(port: net.Port) -> Concert {
  var player = Client(port), performer = Client(port)
  player.call("1 OPEN drums 0", "1 OK 0")
  player.call("2 OPEN bass 0", "2 OK 0")
  performer.call("3 SET drums = bd sn", "3 WAIT 0")
  player.expect_reply("4 CREDIT drums 1/2", ["4 NOTE drums 0 1/2 bd", "4 OK 1/2"])
  performer.expect_line("3 OK 0")
  others = fill_to_the_brim(edit player)
  Concert { player, performer, others }
}

fn check_one_rest(port: net.Port) {
  var concert = Concert(port)
  concert.performer.call("5 SET drums = ~", "5 WAIT 1")
  concert.player.expect_reply("6 CREDIT drums 3/2", ["6 NOTE drums 1/2 1/2 sn", "6 OK 2"])
  concert.performer.expect_line("5 OK 1")
}

fn check_other_edits(port: net.Port) {
  var concert = Concert(port)
  edit performer = concert.performer
  for parts in ["drums = bd", "drums = ~ ~", "drums = ~; bass = ~", "drums = [~]", "nobody = bd"] {
    performer.call("6 SET {parts}", "6 {no_room}")
  }

  performer.call("6 SET nobody = ~", "6 ERR not-open nobody has no player")
  performer.call("7 SET drums = ~", "7 WAIT 1")
  performer.expect_reply("8 SET drums = ~", ["8 WAIT 1", "7 MISSED 1 drums=replaced"])
}

fn check_silencing_every_voice(port: net.Port) {
  var concert = Concert(port)
  var rests: List<(Text, Int)> = [("drums", 1), ("bass", 0)]
  for name in concert.others { rests.push((name, 1)) }
  for (name, bar) in rests {
    concert.performer.call("{name} SET {name} = ~", "{name} WAIT {bar}")
  }

  for (name, bar) in rests {
    concert.player.send("6 CREDIT {name} 1")
    _ = concert.player.read_to(if bar == 0 { "6 OK 1" } else { "6 OK 3/2" })
    concert.performer.expect_line("{name} OK {bar}")
  }

  concert.performer.call("7 SET drums = bd", "7 WAIT 2")
}

// Silencing just one voice makes room for a pattern of nearly its size, once the rest is playing.
fn check_room_of_one_pattern(port: net.Port) {
  var concert = Concert(port)
  concert.performer.call("5 SET full0 = ~", "5 WAIT 1")
  concert.performer.call("6 SET drums = bd", "6 {no_room}")
  concert.player.send("7 CREDIT full0 1")
  if concert.player.read_to("7 OK 3/2") != 2000 { panic("a rest cut a bar short") }
  concert.performer.expect_line("5 OK 1")
  concert.performer.call("8 SET drums = {"a ".repeat(3000)}", "8 WAIT 1")
}

// Of the rests that several performers send at once, each waits and is answered once, and one
// plays.
fn check_rests_at_once(port: net.Port) {
  var concert = Concert(port), performers = List.filled_by(8, _ => Client(port))
  tasks.each(edit performers, (_, performer) => performer.call("1 SET drums = ~", "1 WAIT 1"))
  concert.player.expect_reply("6 CREDIT drums 3/2", ["6 NOTE drums 1/2 1/2 sn", "6 OK 2"])

  var answers = List<Text>()
  for edit performer in performers {
    answers.push(performer.connection.read_line(max_line_size).utf8_lossy())
  }

  if answers.count(line => line == "1 OK 1") != 1
      or answers.count(line => line == "1 MISSED 1 drums=replaced") != 7 {
    panic("the rests finished with {answers}")
  }
}

// Every client in turn silences every voice, and then can't be answered, since it's in the middle
// of an overlong line. Each is owed as many answers as rests can leave it, and later gets them all.
fn check_most_answers_owed(port: net.Port, connections: Int) {
  var clients = List.filled_by(connections, _ => Client(port))
  voices = List.filled_by(4096, v => v.zero_pad(32))
  for v, voice in voices {
    clients[v % connections].call("1 OPEN {voice} {late_bar}", "1 OK {late_bar}")
  }

  var filler = clients.remove(0), filled = 0
  while filler.try_set(voices[filled], "a ".repeat(4000), late_bar) { filled += 1 }

  silent = voices[filled..]
  for edit client in clients {
    send_rests(edit client, silent, late_bar)
    client.connection.send("1 {"x".repeat(max_line_size)}")
    client.connection.flush()
    filler.call("2 SET {voices[0]} = {"a ".repeat(4000)}", "2 {no_room}")
  }

  send_rests(edit filler, silent, late_bar)
  for edit client in clients {
    client.expect_reply("", ["1 ERR limit the line is too long"])
    for voice in silent {
      client.expect_line("{long_tag} MISSED {late_bar} {voice}=replaced")
    }
  }
}

// The server is full in every way, and each loud player but one silences the spare voices and then
// stalls in its longest bar, to be owed all of those answers. The costliest voice can still be
// silenced, the last player gets its notes, and nobody is disconnected.
fn check_rests_of_stalled_players(port: net.Port) {
  first = open_late_voice(port)
  var solo = Solo(port), band = Band(port, first)
  band.fill()
  var player = band.players.remove(0)
  band.stall_with_rests_owed(solo.crowd.names)

  solo.soloist.call("2 SET solo = ~", "2 WAIT 0")
  solo.expect_answers("replaced")
  solo.soloist.expect_reply("3 CREDIT solo 16", ["2 OK 0", "3 OK 16"])
  player.play_bar()
  expect_connected(edit solo.caller, band.players)
}

fn main() {
  with_server("64M", port => check_one_rest(port))
  with_server("64M", port => check_other_edits(port))
  with_server("64M", port => check_silencing_every_voice(port))
  with_server("64M", port => check_room_of_one_pattern(port))
  with_server("64M", port => check_rests_at_once(port))
  with_server("64M", port => check_most_answers_owed(port, connections: 56))
  memories: List<Setting> = ["20M", "32M", "48M", "64M"]
  for memory in memories {
    with_server(memory, port => check_rests_of_stalled_players(port))
  }
}
