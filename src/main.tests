// The helpers for the tests in scenes/. Those run the real main on a simulated network and clock,
// so a wait takes no time and a race can be repeated.
import sockets { SocketOption }
import tasks
import server/scenarios { checkpoint, close, send_sigterm, wait, write_bytes }
import ./model { Action, Client, Instrument, Model }

pub fn with_server(scenario: fn()) {
  scenarios.run(main, settings: ["--listen", "127.0.0.1:8090"], scenario)
}

pub fn lines_of(bytes: [u8]) -> List<Text> { bytes.utf8_lossy().lines().map(line => copy line) }

// Sends a line on the named connection, which stays open, and returns the lines that arrive within
// a second.
pub fn send(connection: Str, line: Str) -> List<Text> {
  lines_of(write_bytes(connection, "{line}\n", 1s).bytes())
}

pub fn receive(connection: Str) -> List<Text> { lines_of(write_bytes(connection, "", 1s).bytes()) }

// Returns the sounds in a reply's NOTE lines.
pub fn sounds_in(lines: [Text]) -> List<Text> {
  lines.filter_map(line => match line.words().list() {
    [_, "NOTE", _, _, _, sound] => copy sound
    else => none
  })
}

// The drums play `bd` and stand at 11/2, and the bass plays `c2` and stands at 5. So the earliest
// bar is 6 for the drums, and 5 for the bass alone.
pub fn with_concert(scenario: fn()) {
  with_server(() => {
    expect send("player", "0 OPEN drums 0\n0 OPEN bass 0") == ["0 OK 0", "0 OK 0"]
    expect send("ann", "0 SET drums = bd; bass = c2") == ["0 WAIT 0"]
    _ = send("player", "0 CREDIT drums 11/2\n0 CREDIT bass 5")
    expect receive("ann") == ["0 OK 0"]
    scenario()
  })
}

// ## Cancelling

test "cancelling an edit doesn't bring back those that it replaced" with scenarios {
  with_concert(() => {
    expect send("ann", "1 SET drums = a; bass = a") == ["1 WAIT 6"]
    expect send("ann", "2 CUE 5 bass = b") == ["2 WAIT 5"]
    expect send("ann", "3 CUE 6 drums = c")
      == ["3 WAIT 6", "1 MISSED 6 drums=replaced bass=replaced"]
    expect send("ann", "4 SET drums = d") == ["4 WAIT 6", "3 MISSED 6 drums=replaced"]
    expect send("ann", "5 CANCEL drums 6") == ["5 OK", "4 MISSED 6 drums=cancelled"]
    expect send("player", "6 CREDIT drums 3/2") == ["6 NOTE drums 6 1 bd", "6 OK 7"]
    expect send("player", "7 CREDIT bass 2") == ["7 NOTE bass 5 1 b", "7 NOTE bass 6 1 b", "7 OK 7"]
  })
}

test "anyone can cancel a whole call by one of its voices, and other edits still wait"
    with scenarios {
  with_concert(() => {
    expect send("ann", "1 CUE 8 drums = a; bass = a\n2 CUE 12 bass = b")
      == ["1 WAIT 8", "2 WAIT 12"]
    expect send("bo", "3 CANCEL bass 8") == ["3 OK"]
    expect receive("ann") == ["1 MISSED 8 drums=cancelled bass=cancelled"]
    expect send("ann", "4 cancel drums 8")
      == ["4 ERR not-waiting drums has no edit waiting for bar 8"]
    expect send("ann", "5 CANCEL bass 11")
      == ["5 ERR not-waiting bass has no edit waiting for bar 11"]
    expect send("ann", "6 CANCEL keys 8") == ["6 ERR not-open keys has no player"]
    expect sounds_in(send("player", "7 CREDIT drums 15/2")) == List<Text>.filled(7, "bd")
    expect sounds_in(send("player", "8 CREDIT bass 8")) == List<Text>.filled(7, "c2") + ["b"]
  })
}

const already_played = "ERR late one of that call's voices has already played it"

test "a call can't be cancelled once any voice has played it" with scenarios {
  with_concert(() => {
    expect send("ann", "1 CUE 8 drums = a; bass = a") == ["1 WAIT 8"]
    _ = send("player", "0 CREDIT drums 11/4")
    expect send("ann", "3 CANCEL bass 8") == ["3 {already_played}"]
    expect send("ann", "4 CANCEL drums 8")
      == ["4 ERR not-waiting drums has no edit waiting for bar 8"]
    expect send("player", "0 CREDIT bass 4").has("0 NOTE bass 8 1 a")
    expect receive("ann") == ["1 OK 8"]

    expect send("ann", "2 CUE 16 drums = b; bass = b") == ["2 WAIT 16"]
    expect send("player", "0 CLOSE bass") == ["0 OK"]
    expect send("ann", "5 CANCEL drums 16") == ["5 OK", "2 MISSED 16 drums=cancelled bass=closed"]
  })
}

test "that's so even if its caller has left, and the voice that played it has closed"
    with scenarios {
  with_concert(() => {
    expect send("ann", "1 CUE 6 drums = a; bass = a") == ["1 WAIT 6"]
    close("ann")
    wait(1s)
    expect send("player", "2 CREDIT drums 1\n3 CLOSE drums")
      == ["2 NOTE drums 6 1 a", "2 OK 13/2", "3 OK"]
    expect send("bo", "1 CANCEL bass 6") == ["1 {already_played}"]
    expect sounds_in(send("player", "4 CREDIT bass 2")) == ["c2", "a"]
  })
}

// ## Clearing

test "CLEAR drops a voice's SETs and cues, and it carries on as it was" with scenarios {
  with_concert(() => {
    expect send("ann", "1 SET drums = hh\n2 CUE 7 drums = sn*4\n3 CUE %8 drums = bd*2")
      == ["1 WAIT 6", "2 WAIT 7", "3 WAIT 8"]
    expect send("ann", "4 CLEAR drums") == [
      "4 OK 3",
      "1 MISSED 6 drums=cancelled",
      "2 MISSED 7 drums=cancelled",
      "3 MISSED 8 drums=cancelled",
    ]
    expect send("ann", "5 SHOW drums") == ["5 PLAYING drums bd", "5 OK 11/2"]
    expect send("player", "6 CREDIT drums 7/2")
      == ["6 NOTE drums 6 1 bd", "6 NOTE drums 7 1 bd", "6 NOTE drums 8 1 bd", "6 OK 9"]
  })
}

test "CLEAR takes one open voice, which needn't have anything waiting" with scenarios {
  (line, reply) = each(
    ("clear drums", "OK 0"),
    ("CLEAR nobody", "ERR not-open nobody has no player"),
    ("CLEAR", "ERR syntax expected CLEAR voice"),
    ("CLEAR drums 8", "ERR syntax expected CLEAR voice"),
    ("CLEAR drums bass", "ERR syntax expected CLEAR voice"),
    ("CLEAR dr/ums", "ERR syntax expected CLEAR voice"),
  )
  client = each("ann", "newcomer")
  with_concert(() => { expect send(client, "1 {line}") == ["1 {reply}"] })
}

test "anyone can clear a voice, and calls that don't wait for it still play" with scenarios {
  with_concert(() => {
    expect send("ann", "1 CUE 8 drums = a\n2 CUE 8 bass = b") == ["1 WAIT 8", "2 WAIT 8"]
    expect send("bo", "3 CLEAR drums") == ["3 OK 1"]
    expect receive("ann") == ["1 MISSED 8 drums=cancelled"]
    expect send("player", "4 CREDIT bass 4") == [
      "4 NOTE bass 5 1 c2", "4 NOTE bass 6 1 c2", "4 NOTE bass 7 1 c2", "4 NOTE bass 8 1 b",
      "4 OK 9",
    ]
    expect receive("ann") == ["2 OK 8"]
  })
}

test "CLEAR leaves an edit whose bar has begun" with scenarios {
  with_concert(() => {
    expect send("ann", "1 SET drums = a b\n2 CUE 8 drums = c") == ["1 WAIT 6", "2 WAIT 8"]
    expect send("player", "3 CREDIT drums 3/4") == ["3 NOTE drums 6 1/2 a", "3 OK 25/4"]
    expect receive("ann") == ["1 OK 6"]
    expect send("ann", "4 CLEAR drums") == ["4 OK 1", "2 MISSED 8 drums=cancelled"]
    expect send("player", "5 CREDIT drums 2") == [
      "5 NOTE drums 13/2 1/2 b",
      "5 NOTE drums 7 1/2 a",
      "5 NOTE drums 15/2 1/2 b",
      "5 NOTE drums 8 1/2 a",
      "5 OK 33/4",
    ]
  })
}

test "CLEAR makes room for more cues, and doesn't bring back one that was replaced" with scenarios {
  with_concert(() => {
    expect send("ann", "1 CUE 10 drums = a") == ["1 WAIT 10"]
    for bar in 11..=25 {
      expect send("ann", "{bar} CUE {bar} drums = a") == ["{bar} WAIT {bar}"]
    }

    expect send("ann", "2 CUE 10 drums = b") == ["2 WAIT 10", "1 MISSED 10 drums=replaced"]
    later = List<Text>.filled_by(15, i => "{11 + i} MISSED {11 + i} drums=cancelled")
    expect send("ann", "3 CLEAR drums") == ["3 OK 16", "2 MISSED 10 drums=cancelled"] + later
    expect send("ann", "4 CUE 26 drums = c") == ["4 WAIT 26"]
    expect sounds_in(send("player", "5 CREDIT drums 43/2")) == List<Text>.filled(20, "bd") + ["c"]
  })
}

test "a call that's cleared from one voice is heard in none" with scenarios {
  with_concert(() => {
    expect send("ann", "1 CUE 7 drums = a; bass = a\n2 CUE 8 bass = b") == ["1 WAIT 7", "2 WAIT 8"]
    expect send("ann", "3 CLEAR drums") == ["3 OK 1", "1 MISSED 7 drums=cancelled bass=cancelled"]
    expect sounds_in(send("player", "4 CREDIT drums 7/2")) == ["bd", "bd", "bd"]
    expect sounds_in(send("player", "5 CREDIT bass 4")) == ["c2", "c2", "c2", "b"]
  })
}

test "CLEAR leaves a call that now only waits for other voices" with scenarios {
  with_concert(() => {
    expect send("ann", "1 CUE 7 drums = a; bass = a\n2 CUE 7 drums = b") == ["1 WAIT 7", "2 WAIT 7"]
    expect send("ann", "3 CLEAR drums") == ["3 OK 1", "2 MISSED 7 drums=cancelled"]
    expect sounds_in(send("player", "4 CREDIT bass 3")) == ["c2", "c2", "a"]
    expect receive("ann") == ["1 MISSED 7 drums=replaced bass=playing"]
  })
}

const too_late_to_clear = "ERR late another voice has already played the call for bar"

test "CLEAR drops nothing while another voice has played one of the calls" with scenarios {
  with_concert(() => {
    expect send("ann", "1 SET drums = a\n2 CUE 7 drums = b; bass = b\n3 CUE 8 drums = c")
      == ["1 WAIT 6", "2 WAIT 7", "3 WAIT 8"]
    expect sounds_in(send("player", "4 CREDIT bass 3")) == ["c2", "c2", "b"]
    expect send("ann", "5 CLEAR drums") == ["5 {too_late_to_clear} 7"]
    expect sounds_in(send("player", "6 CREDIT drums 2")) == ["a", "b"]
    expect receive("ann") == ["1 OK 6", "2 OK 7"]
    expect send("ann", "7 CLEAR drums") == ["7 OK 1", "3 MISSED 8 drums=cancelled"]
  })
}

test "that call can be replaced in this voice, which can then be cleared" with scenarios {
  with_concert(() => {
    expect send("ann", "1 CUE 7 drums = a; bass = a") == ["1 WAIT 7"]
    _ = send("player", "2 CREDIT bass 3")
    expect send("ann", "3 CUE 7 drums = ~")
      == ["3 WAIT 7", "1 MISSED 7 drums=replaced bass=playing"]
    expect send("ann", "4 CLEAR drums") == ["4 OK 1", "3 MISSED 7 drums=cancelled"]
    expect sounds_in(send("player", "5 CREDIT drums 2")) == ["bd", "bd"]
  })
}

test "a CLEAR and then a rest stop a voice for good" with scenarios {
  with_concert(() => {
    expect send("ann", "1 CUE 8 drums = sn") == ["1 WAIT 8"]
    expect send("ann", "2 CLEAR drums\n3 SET drums = ~")
      == ["2 OK 1", "1 MISSED 8 drums=cancelled", "3 WAIT 6"]
    expect send("player", "4 CREDIT drums 1024") == ["4 OK 2059/2"]
  })
}

// ## Several clients at once

test "voices switch at the bar that the caller is told, whatever is granted meanwhile"
    with scenarios {
  with_server(() => {
    _ = send("drummer", "1 OPEN drums 0")
    _ = send("bassist", "1 OPEN bass 0")
    _ = send("ann", "1 SET drums = old*2; bass = old*2")
    _ = send("drummer", "2 CREDIT drums 1/4")
    _ = send("bassist", "2 CREDIT bass 1/4")
    _ = receive("ann")

    calls = [
      ("drummer", "3 CREDIT drums 1\n4 CREDIT drums 1"),
      ("bassist", "3 CREDIT bass 1/2\n4 CREDIT bass 3/2"),
      ("ann", "2 SET drums = new*2; bass = new*2"),
    ]
    replies = simulate(only: [], () => tasks.map(calls, ((client, lines)) => send(client, lines)))
    drums = replies[0] + send("drummer", "5 CREDIT drums 7/4")
    bass = replies[1] + send("bassist", "5 CREDIT bass 7/4")

    // These are the notes of bars 0 to 3, apart from the first.
    bar = replies[2][0].trim_prefix("2 WAIT ").to_int() else panic("the edit was refused")
    expected = List<Text>.filled_by(7, i => if (i + 1) / 2 < bar { "old" } else { "new" })
    expect sounds_in(drums) == expected and sounds_in(bass) == expected
    expect replies[2] + receive("ann") == ["2 WAIT {bar}", "2 OK {bar}"]
  })
}

test "of the edits that are made at once, one plays in every voice, and the rest miss"
    with scenarios {
  with_server(() => {
    _ = send("player", "1 OPEN drums\n2 OPEN bass")
    early = simulate(only: [], () => {
      tasks.map_index(3, i => send("performer-{i}", "1 SET drums = {i}; bass = {i}"))
    })

    heard = sounds_in(send("player", "3 CREDIT drums 1\n4 CREDIT bass 1"))
    expect heard.size == 2 and heard[0] == heard[1]
    for i, lines in early {
      last = if heard[0] == "{i}" { "1 OK 0" } else { "1 MISSED 0 drums=replaced bass=replaced" }
      expect lines + receive("performer-{i}") == ["1 WAIT 0", last]
    }
  })
}

test "a cue that's cancelled as it's reached is heard in every voice or in none" with scenarios {
  with_concert(() => {
    expect send("ann", "1 CUE 7 drums = a; bass = a") == ["1 WAIT 7"]
    calls = [
      ("player", "2 CREDIT drums 5/2"),
      ("bo", "1 CANCEL bass 7"),
      ("cy", "1 CANCEL bass 7"),
      ("di", "1 SHOW drums"),
    ]
    replies = simulate(only: [], () => tasks.map(calls, ((client, lines)) => send(client, lines)))
    heard = sounds_in(replies[0] + send("player", "3 CREDIT bass 3"))
    cancels = (replies[1] + replies[2]).sorted()

    // SHOW sees the cue waiting, or else what became of it.
    shown = replies[3][..replies[3].size - 1].join(", ")
    is_queued = shown == "1 PLAYING drums bd, 1 QUEUED drums 7 cue a"
    if cancels.has("1 OK") {
      expect cancels == ["1 ERR not-waiting bass has no edit waiting for bar 7", "1 OK"]
      expect heard == ["bd", "bd", "c2", "c2", "c2"]
      expect receive("ann") == ["1 MISSED 7 drums=cancelled bass=cancelled"]
      expect is_queued or shown == "1 PLAYING drums bd"
    } else {
      expect cancels == ["1 {already_played}", "1 {already_played}"]
      expect heard == ["bd", "a", "c2", "c2", "a"]
      expect receive("ann") == ["1 OK 7"]
      expect is_queued or replies[3] == ["1 PLAYING drums a", "1 OK 8"]
    }
  })
}

test "nobody sees a CLEAR half done, and what it drops is never heard" with scenarios {
  with_concert(() => {
    expect send("ann", "1 SET drums = a\n2 CUE 7 drums = b; bass = b\n3 CUE 8 drums = c")
      == ["1 WAIT 6", "2 WAIT 7", "3 WAIT 8"]
    calls = [
      ("player", "2 CREDIT bass 3"),
      ("bo", "1 CLEAR drums"),
      ("cy", "1 CLEAR drums"),
      ("di", "1 SHOW drums"),
    ]
    replies = simulate(only: [], () => tasks.map(calls, ((client, lines)) => send(client, lines)))
    heard = sounds_in(replies[0] + send("player", "3 CREDIT drums 7/2"))
    clears = (replies[1] + replies[2]).sorted()
    queued = replies[3].count(line => line.starts_with("1 QUEUED "))
    if clears.has("1 OK 3") {
      expect clears == ["1 OK 0", "1 OK 3"] and (queued == 0 or queued == 3)
      expect heard == ["c2", "c2", "c2", "bd", "bd", "bd"]
      expect receive("ann") == [
        "1 MISSED 6 drums=cancelled",
        "2 MISSED 7 drums=cancelled bass=cancelled",
        "3 MISSED 8 drums=cancelled",
      ]
    } else {
      expect clears == ["1 {too_late_to_clear} 7", "1 {too_late_to_clear} 7"] and queued == 3
      expect heard == ["c2", "c2", "b", "a", "b", "c"]
      expect receive("ann") == ["1 OK 6", "2 OK 7", "3 OK 8"]
    }
  })
}

test "a voice that's cleared as it plays keeps the pattern that it had reached" with scenarios {
  with_concert(() => {
    expect send("ann", "1 SET drums = a\n2 CUE 7 drums = b\n3 CUE 8 drums = c")
      == ["1 WAIT 6", "2 WAIT 7", "3 WAIT 8"]
    calls = [("player", "2 CREDIT drums 7/2"), ("bo", "1 CLEAR drums")]
    replies = simulate(only: [], () => tasks.map(calls, ((client, lines)) => send(client, lines)))
    dropped = replies[1][0].trim_prefix("1 OK ").to_int() else panic("the CLEAR was refused")
    expect sounds_in(replies[0]).join(" ") == ["a b c", "a b b", "a a a", "bd bd bd"][dropped]
    expect receive("ann").count(line => line.ends_with("drums=cancelled")) == dropped
  })
}

test "a player that stops reading holds up nobody, and its unsent bars can be edited"
    with scenarios {
  with_server(() => {
    _ = send("slow", "1 OPEN drums\n2 SET drums = bd*500")
    _ = write_bytes("slow", "3 CREDIT drums 1000\n", 0s)
    wait(1s)

    expect send("ann", "1 OPEN bass 0\n2 SET bass = c2\n3 CREDIT bass 1")
      == ["1 OK 0", "2 WAIT 0", "3 NOTE bass 0 1 c2", "2 OK 0", "3 OK 1"]
    reply = send("ann", "4 SET drums = ~")
    bar = reply[0].trim_prefix("4 WAIT ").to_int() else panic("the edit was refused")
    expect 0 < bar < 100

    wait(2m)
    expect receive("ann") == ["4 MISSED {bar} drums=closed"]
  })
}

test "an edit that races with a disconnect is refused or missed, and is answered once"
    with scenarios {
  with_server(() => {
    _ = send("player", "1 OPEN drums\n2 OPEN bass")
    _ = send("ann", "1 OPEN keys")
    replies = simulate(only: [], () => tasks.map_index(2, i => {
      if i == 0 { return send("ann", "2 SET keys = c4; drums = bd; bass = c2") }
      close("player")
      []
    }))

    lines = replies[0] + send("ann", "3 CREDIT keys 1")
    expect lines == ["2 ERR not-open drums has no player", "3 OK 1"]
      or lines == [
        "2 WAIT 0",
        "3 NOTE keys 0 1 c4",
        "2 MISSED 0 keys=playing drums=closed bass=closed",
        "3 OK 1",
      ]
  })
}

// ## Against a model

// Returns the client that acted, and the lines that it got.
fn perform(tag: Int, action: Action) -> (Client, List<Text>) {
  (client, request) = match action {
    :open(client, voice, none) => (client, "OPEN {voice.name}")
    :open(client, voice, some(bar)) => (client, "OPEN {voice.name} {bar}")
    :open_far(client, voice, bar) => (client, "OPEN {voice.name} {bar}")
    :credit(client, voice, twelfths) => (client, "CREDIT {voice.name} {twelfths}/12")
    :set(client, voice, beats) => (client, "SET {voice.name} = {tag}*{beats}")
    :set_two(client, first, second, beats) =>
      (client, "SET {first.name} = {tag}*{beats}; {second.name} = {tag}*{beats}")
    :cue(client, when, voice, beats) => (client, "CUE {when.text()} {voice.name} = {tag}*{beats}")
    :cue_two(client, when, first, second) =>
      (client, "CUE {when.text()} {first.name} = {tag}*1; {second.name} = {tag}*1")
    :set_with_mistake(client, first, second) =>
      (client, "SET {first.name} = {tag}; {second.name} = [{tag}")
    :close(client, voice) => (client, "CLOSE {voice.name}")
    :show(client, voice) => (client, "SHOW {voice.name}")
    :cancel(client, voice, bar) => (client, "CANCEL {voice.name} {bar}")
    :clear(client, voice) => (client, "CLEAR {voice.name}")
    :disconnect(client) => {
      close(client.name)
      wait(1s)
      _ = send(client.name, "0 CLOSE nothing")
      return (client, [])
    }
  }

  (client, send(client.name, "{tag} {request}"))
}

// Puts each call's lines together, in their order, and leaves out an ERR's explanation.
fn by_call(lines: [Text]) -> List<Text> {
  lines
    .map(line => if line.contains(" ERR ") { line.words().list()[..3].join(" ") } else { line })
    .sorted_by(line => line.cut(' ').0)
}

type Actions = List<Action> where it.size <= 30

test "the server agrees with a plain model" (actions: Actions) with scenarios {
  // Random actions seldom meet, unless there are already voices at different bars and edits that
  // are waiting. The credit at the end plays whatever they leave.
  before: List<Action> = [
    :open(:ann, :drums, 0),
    :open(:ann, :bass, 1),
    :open(:bo, :keys, 2),
    :set(:bo, :drums, 2),
    :set(:ann, :bass, 3),
    :cue_two(:bo, :bar(2), :drums, :keys),
  ]
  after =
    Instrument.all.flat_map(voice => Client.all.map(client => Action.credit(client, voice, 30)))

  with_server(() => {
    var expected = Model()
    for client in Client.all { _ = send(client.name, "0 CLOSE nothing") }
    for tag, action in before + actions + after {
      expected.act(tag, action)
      (actor, reply) = perform(tag, action)
      for client in Client.all {
        lines = if client == actor { reply } else { receive(client.name) }
        expect by_call(lines) == by_call(expected.take_output(client))
      }
    }
  })
}

// ## Connections

test "a client that doesn't begin with a command is disconnected" with scenarios {
  with_server(() => {
    reply = write_bytes("ann", "HELO there\n1 OPEN drums\n", 1s)
    expect reply.bytes() == "* ERR syntax expected a tag and a command, as in: 1 OPEN drums\n"
    expect reply.is_closed()
  })
}

test "later bad lines are refused, and the client keeps its voices" with scenarios {
  with_server(() => {
    unknown = "ERR syntax expected a tag and a command, as in: 1 OPEN drums"
    expect send("ann", "1 open drums") == ["1 OK 0"]
    expect send("ann", "") == []
    expect send("ann", "2 PLAY drums") == ["2 {unknown}"]
    expect send("ann", "? CLOSE drums") == ["* {unknown}"]
    expect send("ann", "3 CLOSE dr/ums") == ["3 ERR syntax expected CLOSE voice"]
    expect send("ann", "4 CLOSE {"x".repeat(9000)}") == ["4 ERR limit the line is too long"]
    wait(24h)
    expect send("ann", "5 CLOSE drums") == ["5 OK"]
  })
}

test "a malformed call is refused, and changes nothing" with scenarios {
  (line, refusal) = each(
    ("4", "a tag and a command, as in: 1 OPEN drums"),
    ("4 OPEN", "OPEN voice [bar]"),
    ("4 OPEN bass 1 2", "OPEN voice [bar]"),
    ("4 OPEN bass 1/2", "OPEN voice [bar]"),
    ("4 OPEN bass 1000000001", "OPEN voice [bar]"),
    ("4 CREDIT drums", "CREDIT voice bars, such as 1/4"),
    ("4 CREDIT drums 1 2", "CREDIT voice bars, such as 1/4"),
    ("4 CREDIT drums 1/0", "CREDIT voice bars, such as 1/4"),
    ("4 CLOSE drums bass", "CLOSE voice"),
    ("4 SHOW", "SHOW voice"),
    ("4 SHOW drums bass", "SHOW voice"),
    ("4 CANCEL drums", "CANCEL voice bar"),
    ("4 CANCEL drums 1 2", "CANCEL voice bar"),
    ("4 CANCEL drums %8", "CANCEL voice bar"),
    ("4 CANCEL drums 1000000001", "CANCEL voice bar"),
    ("4 SET", "SET voice = pattern, with a semicolon before each further voice"),
    ("4 SET drums", "SET voice = pattern, with a semicolon before each further voice"),
  )
  with_server(() => {
    _ = send("ann", "1 OPEN drums\n2 SET drums = bd\n3 CREDIT drums 1")
    expect send("ann", line) == ["4 ERR syntax expected {refusal}"]
    expect send("ann", "5 CREDIT drums 1\n6 OPEN bass")
      == ["5 NOTE drums 1 1 bd", "5 OK 2", "6 OK 2"]
  })
}

test "a call's answer doesn't wait for the rest of a line that its caller has begun"
    with scenarios {
  with_server(() => {
    _ = send("player", "1 OPEN drums")
    expect lines_of(write_bytes("ann", "1 SET drums = bd\n2 SET dr", 1s).bytes()) == ["1 WAIT 0"]
    _ = send("player", "2 CREDIT drums 1")
    expect receive("ann") == ["1 OK 0"]
    expect send("ann", "ums = sn") == ["2 WAIT 1"]
  })
}

fn time_set_for(option: SocketOption) -> Duration {
  last_set = Sockets.set_option.calls.last_where(call => call.args.what == option)
  :time(time) = last_set?.args.value else panic("{option.name} wasn't set")
  time
}

// The simulated network has no TCP timers, so slow/link.py checks what comes of these.
test "the system is told to give up on a lost link in time, but not on a short outage"
    with scenarios {
  lines = each("", "\n", "\n\n2 SHOW drums")
  with_server(() => {
    _ = send("ann", "1 OPEN drums{lines}")
    patience = time_set_for(:user_timeout)
    expect 2 * 20s < patience < 150s / 2
    expect time_set_for(:keepalive_idle) + 20s + time_set_for(:keepalive_interval) < patience
    expect if lines == "\n" { patience < 150s / 3 } else { patience >= 1m }
  })
}

test "a shutdown says goodbye, and doesn't wait for an idle client" with scenarios {
  with_server(() => {
    expect send("ann", "1 OPEN drums") == ["1 OK 0"]
    since = checkpoint()
    send_sigterm()
    expect since.exit_codes() == [0]
    expect checkpoint().at - since.at < 1000
    expect receive("ann") == ["* BYE the server is shutting down"]
  })
}

test "a shutdown answers an edit that has already arrived" with scenarios {
  with_server(() => {
    expect send("ann", "1 OPEN drums") == ["1 OK 0"]
    _ = write_bytes("ann", "2 SET drums = bd\n3 SET drums = sn\n", 0s)
    send_sigterm()
    expect receive("ann")
      == ["2 WAIT 0", "3 WAIT 0", "2 MISSED 0 drums=replaced", "* BYE the server is shutting down"]
  })
}
