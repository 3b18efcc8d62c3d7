// Checks that the built server lets voices be silenced when the patterns' memory is full.
import net
import tasks
import ./harness { Client, max_line_size, with_server }

const no_room = "ERR limit the server has no room for more patterns"

// Opens voices and gives them ever shorter patterns, until not even one step fits. Returns their
// names. Each has begun bar 0, so its pattern is playing or it's silent.
fn fill_to_the_brim(edit player: Client) -> List<Text> {
  var names = List<Text>()
  for steps in [4000, 400, 40, 4, 1] {
    loop {
      name = "full{names.size}"
      names.push(name)
      player.call("1 OPEN {name} 0", "1 OK 0")
      has_room = player.try_set(name, "a ".repeat(steps), 0)
      player.send("3 CREDIT {name} 1/2")
      if has_room { _ = player.read_to("2 OK 0") }
      _ = player.read_to("3 OK 1/2")
      if not has_room { break }
    }
  }

  names
}

// The drums play `bd sn` and stand at 1/2, and a silent bass is at bar 0. `others` fill the memory.
type Concert { player: Client, performer: Client, others: List<Text> }

fn Concert.new(port: net.Port) -> Concert {
  var player = Client(port), performer = Client(port)
  player.call("1 OPEN drums 0", "1 OK 0")
  player.call("2 OPEN bass 0", "2 OK 0")
  performer.call("3 SET drums = bd sn", "3 WAIT 0")
  player.expect_reply("4 CREDIT drums 1/2", ["4 NOTE drums 0 1/2 bd", "4 OK 1/2"])
  performer.expect_line("3 OK 0")
  others = fill_to_the_brim(edit player)
  Concert { player, performer, others }
}

fn check_one_rest(port: net.Port) {
  var concert = Concert(port)
  concert.performer.call("5 SET drums = ~", "5 WAIT 1")
  concert.player.expect_reply("6 CREDIT drums 3/2", ["6 NOTE drums 1/2 1/2 sn", "6 OK 2"])
  concert.performer.expect_line("5 OK 1")
}

fn check_other_edits(port: net.Port) {
  var concert = Concert(port)
  edit performer = concert.performer
  for parts in ["drums = bd", "drums = ~ ~", "drums = ~; bass = ~", "drums = [~]", "nobody = bd"] {
    performer.call("6 SET {parts}", "6 {no_room}")
  }

  performer.call("6 SET nobody = ~", "6 ERR not-open nobody has no player")
  performer.call("7 SET drums = ~", "7 WAIT 1")
  performer.expect_reply("8 SET drums = ~", ["8 WAIT 1", "7 MISSED 1 drums=replaced"])
}

fn check_silencing_every_voice(port: net.Port) {
  var concert = Concert(port)
  var rests: List<(Text, Int)> = [("drums", 1), ("bass", 0)]
  for name in concert.others { rests.push((name, 1)) }
  for (name, bar) in rests {
    concert.performer.call("{name} SET {name} = ~", "{name} WAIT {bar}")
  }

  for (name, bar) in rests {
    concert.player.send("6 CREDIT {name} 1")
    _ = concert.player.read_to(if bar == 0 { "6 OK 1" } else { "6 OK 3/2" })
    concert.performer.expect_line("{name} OK {bar}")
  }

  concert.performer.call("7 SET drums = bd", "7 WAIT 2")
}

// Silencing just one voice makes room for a pattern of nearly its size, once the rest is playing.
fn check_room_of_one_pattern(port: net.Port) {
  var concert = Concert(port)
  concert.performer.call("5 SET full0 = ~", "5 WAIT 1")
  concert.performer.call("6 SET drums = bd", "6 {no_room}")
  concert.player.send("7 CREDIT full0 1")
  if concert.player.read_to("7 OK 3/2") != 2000 { panic("a rest cut a bar short") }
  concert.performer.expect_line("5 OK 1")
  concert.performer.call("8 SET drums = {"a ".repeat(3000)}", "8 WAIT 1")
}

// Of the rests that several performers send at once, each waits and is answered once, and one
// plays.
fn check_rests_at_once(port: net.Port) {
  var concert = Concert(port), performers = List.filled_by(8, _ => Client(port))
  tasks.each(edit performers, (_, performer) => performer.call("1 SET drums = ~", "1 WAIT 1"))
  concert.player.expect_reply("6 CREDIT drums 3/2", ["6 NOTE drums 1/2 1/2 sn", "6 OK 2"])

  var answers = List<Text>()
  for edit performer in performers {
    answers.push(performer.connection.read_line(max_line_size).utf8_lossy())
  }

  if answers.count(line => line == "1 OK 1") != 1
      or answers.count(line => line == "1 MISSED 1 drums=replaced") != 7 {
    panic("the rests finished with {answers}")
  }
}

fn main() {
  with_server("64M", port => check_one_rest(port))
  with_server("64M", port => check_other_edits(port))
  with_server("64M", port => check_silencing_every_voice(port))
  with_server("64M", port => check_room_of_one_pattern(port))
  with_server("64M", port => check_rests_at_once(port))
}
