// The helpers for the tests in scenes/. Those run the real main on a simulated network and clock,
// so a wait takes no time and a race can be repeated.
import sockets { SocketOption }
import tasks
import server/scenarios { checkpoint, close, send_sigterm, wait, write_bytes }
import ./model { Action, Client, Instrument, Model }

pub fn with_server(scenario: fn()) {
  scenarios.run(main, settings: ["--listen", "127.0.0.1:8090"], scenario)
}

pub fn lines_of(bytes: [u8]) -> List<Text> { bytes.utf8_lossy().lines().map(line => copy line) }

// Sends a line on the named connection, which stays open, and returns the lines that arrive within
// a second.
pub fn send(connection: Str, line: Str) -> List<Text> {
  lines_of(write_bytes(connection, "{line}\n", 1s).bytes())
}

pub fn receive(connection: Str) -> List<Text> { lines_of(write_bytes(connection, "", 1s).bytes()) }

// Returns the sounds in a reply's NOTE lines.
pub fn sounds_in(lines: [Text]) -> List<Text> {
  lines.filter_map(line => match line.words().list() {
    [_, "NOTE", _, _, _, sound] => copy sound
    else => none
  })
}

// The drums play `bd` and stand at 11/2, and the bass plays `c2` and stands at 5. So the earliest
// bar is 6 for the drums, and 5 for the bass alone.
pub fn with_concert(scenario: fn()) {
  with_server(() => {
    expect send("player", "0 OPEN drums 0\n0 OPEN bass 0") == ["0 OK 0", "0 OK 0"]
    expect send("ann", "0 SET drums = bd; bass = c2") == ["0 WAIT 0"]
    _ = send("player", "0 CREDIT drums 11/2\n0 CREDIT bass 5")
    expect receive("ann") == ["0 OK 0"]
    scenario()
  })
}

// ## Against a model

// Returns the client that acted, and the lines that it got.
fn perform(tag: Int, action: Action) -> (Client, List<Text>) {
  (client, request) = match action {
    :open(client, voice, none) => (client, "OPEN {voice.name}")
    :open(client, voice, some(bar)) => (client, "OPEN {voice.name} {bar}")
    :open_far(client, voice, bar) => (client, "OPEN {voice.name} {bar}")
    :credit(client, voice, twelfths) => (client, "CREDIT {voice.name} {twelfths}/12")
    :set(client, voice, beats) => (client, "SET {voice.name} = {tag}*{beats}")
    :set_two(client, first, second, beats) =>
      (client, "SET {first.name} = {tag}*{beats}; {second.name} = {tag}*{beats}")
    :cue(client, when, voice, beats) => (client, "CUE {when.text()} {voice.name} = {tag}*{beats}")
    :cue_two(client, when, first, second) =>
      (client, "CUE {when.text()} {first.name} = {tag}*1; {second.name} = {tag}*1")
    :set_with_mistake(client, first, second) =>
      (client, "SET {first.name} = {tag}; {second.name} = [{tag}")
    :close(client, voice) => (client, "CLOSE {voice.name}")
    :show(client, voice) => (client, "SHOW {voice.name}")
    :cancel(client, voice, bar) => (client, "CANCEL {voice.name} {bar}")
    :clear(client, voice) => (client, "CLEAR {voice.name}")
    :disconnect(client) => {
      close(client.name)
      wait(1s)
      _ = send(client.name, "0 CLOSE nothing")
      return (client, [])
    }
  }

  (client, send(client.name, "{tag} {request}"))
}

// Puts each call's lines together, in their order, and leaves out an ERR's explanation.
fn by_call(lines: [Text]) -> List<Text> {
  lines
    .map(line => if line.contains(" ERR ") { line.words().list()[..3].join(" ") } else { line })
    .sorted_by(line => line.cut(' ').0)
}

type Actions = List<Action> where it.size <= 30

test "the server agrees with a plain model" (actions: Actions) with scenarios {
  // Random actions seldom meet, unless there are already voices at different bars and edits that
  // are waiting. The credit at the end plays whatever they leave.
  before: List<Action> = [
    :open(:ann, :drums, 0),
    :open(:ann, :bass, 1),
    :open(:bo, :keys, 2),
    :set(:bo, :drums, 2),
    :set(:ann, :bass, 3),
    :cue_two(:bo, :bar(2), :drums, :keys),
  ]
  after =
    Instrument.all.flat_map(voice => Client.all.map(client => Action.credit(client, voice, 30)))

  with_server(() => {
    var expected = Model()
    for client in Client.all { _ = send(client.name, "0 CLOSE nothing") }
    for tag, action in before + actions + after {
      expected.act(tag, action)
      (actor, reply) = perform(tag, action)
      for client in Client.all {
        lines = if client == actor { reply } else { receive(client.name) }
        expect by_call(lines) == by_call(expected.take_output(client))
      }
    }
  })
}

// ## Connections

test "a client that doesn't begin with a command is disconnected" with scenarios {
  with_server(() => {
    reply = write_bytes("ann", "HELO there\n1 OPEN drums\n", 1s)
    expect reply.bytes() == "* ERR syntax expected a tag and a command, as in: 1 OPEN drums\n"
    expect reply.is_closed()
  })
}

test "later bad lines are refused, and the client keeps its voices" with scenarios {
  with_server(() => {
    unknown = "ERR syntax expected a tag and a command, as in: 1 OPEN drums"
    expect send("ann", "1 open drums") == ["1 OK 0"]
    expect send("ann", "") == []
    expect send("ann", "2 PLAY drums") == ["2 {unknown}"]
    expect send("ann", "? CLOSE drums") == ["* {unknown}"]
    expect send("ann", "3 CLOSE dr/ums") == ["3 ERR syntax expected CLOSE voice"]
    expect send("ann", "4 CLOSE {"x".repeat(9000)}") == ["4 ERR limit the line is too long"]
    wait(24h)
    expect send("ann", "5 CLOSE drums") == ["5 OK"]
  })
}

test "a malformed call is refused, and changes nothing" with scenarios {
  (line, refusal) = each(
    ("4", "a tag and a command, as in: 1 OPEN drums"),
    ("4 OPEN", "OPEN voice [bar]"),
    ("4 OPEN bass 1 2", "OPEN voice [bar]"),
    ("4 OPEN bass 1/2", "OPEN voice [bar]"),
    ("4 OPEN bass 1000000001", "OPEN voice [bar]"),
    ("4 CREDIT drums", "CREDIT voice bars, such as 1/4"),
    ("4 CREDIT drums 1 2", "CREDIT voice bars, such as 1/4"),
    ("4 CREDIT drums 1/0", "CREDIT voice bars, such as 1/4"),
    ("4 CLOSE drums bass", "CLOSE voice"),
    ("4 SHOW", "SHOW voice"),
    ("4 SHOW drums bass", "SHOW voice"),
    ("4 CANCEL drums", "CANCEL voice bar"),
    ("4 CANCEL drums 1 2", "CANCEL voice bar"),
    ("4 CANCEL drums %8", "CANCEL voice bar"),
    ("4 CANCEL drums 1000000001", "CANCEL voice bar"),
    ("4 SET", "SET voice = pattern, with a semicolon before each further voice"),
    ("4 SET drums", "SET voice = pattern, with a semicolon before each further voice"),
  )
  with_server(() => {
    _ = send("ann", "1 OPEN drums\n2 SET drums = bd\n3 CREDIT drums 1")
    expect send("ann", line) == ["4 ERR syntax expected {refusal}"]
    expect send("ann", "5 CREDIT drums 1\n6 OPEN bass")
      == ["5 NOTE drums 1 1 bd", "5 OK 2", "6 OK 2"]
  })
}

test "a call's answer doesn't wait for the rest of a line that its caller has begun"
    with scenarios {
  with_server(() => {
    _ = send("player", "1 OPEN drums")
    expect lines_of(write_bytes("ann", "1 SET drums = bd\n2 SET dr", 1s).bytes()) == ["1 WAIT 0"]
    _ = send("player", "2 CREDIT drums 1")
    expect receive("ann") == ["1 OK 0"]
    expect send("ann", "ums = sn") == ["2 WAIT 1"]
  })
}

fn time_set_for(option: SocketOption) -> Duration {
  last_set = Sockets.set_option.calls.last_where(call => call.args.what == option)
  :time(time) = last_set?.args.value else panic("{option.name} wasn't set")
  time
}

// The simulated network has no TCP timers, so slow/link.py checks what comes of these.
test "the system is told to give up on a lost link in time, but not on a short outage"
    with scenarios {
  lines = each("", "\n", "\n\n2 SHOW drums")
  with_server(() => {
    _ = send("ann", "1 OPEN drums{lines}")
    patience = time_set_for(:user_timeout)
    expect 2 * 20s < patience < 150s / 2
    expect time_set_for(:keepalive_idle) + 20s + time_set_for(:keepalive_interval) < patience
    expect if lines == "\n" { patience < 150s / 3 } else { patience >= 1m }
  })
}

test "a shutdown says goodbye, and doesn't wait for an idle client" with scenarios {
  with_server(() => {
    expect send("ann", "1 OPEN drums") == ["1 OK 0"]
    since = checkpoint()
    send_sigterm()
    expect since.exit_codes() == [0]
    expect checkpoint().at - since.at < 1000
    expect receive("ann") == ["* BYE the server is shutting down"]
  })
}

test "a shutdown answers an edit that has already arrived" with scenarios {
  with_server(() => {
    expect send("ann", "1 OPEN drums") == ["1 OK 0"]
    _ = write_bytes("ann", "2 SET drums = bd\n3 SET drums = sn\n", 0s)
    send_sigterm()
    expect receive("ann")
      == ["2 WAIT 0", "3 WAIT 0", "2 MISSED 0 drums=replaced", "* BYE the server is shutting down"]
  })
}
