// Random sessions, each of which is run on the server and on the plain model.
import server/scenarios { close, wait }
import ../main { receive, send, with_server }
import ../model { Action, Client, Instrument, Model }

// Returns the client that acted, and the lines that it got.
fn perform(tag: Int, action: Action) -> (Client, List<Text>) {
  (client, request) = match action {
    :open(client, voice, none) => (client, "OPEN {voice.name}")
    :open(client, voice, some(bar)) => (client, "OPEN {voice.name} {bar}")
    :open_far(client, voice, bar) => (client, "OPEN {voice.name} {bar}")
    :credit(client, voice, twelfths) => (client, "CREDIT {voice.name} {twelfths}/12")
    :set(client, voice, beats) => (client, "SET {voice.name} = {tag}*{beats}")
    :set_two(client, first, second, beats) =>
      (client, "SET {first.name} = {tag}*{beats}; {second.name} = {tag}*{beats}")
    :cue(client, when, voice, beats) => (client, "CUE {when.text()} {voice.name} = {tag}*{beats}")
    :cue_two(client, when, first, second) =>
      (client, "CUE {when.text()} {first.name} = {tag}*1; {second.name} = {tag}*1")
    :set_with_mistake(client, first, second) =>
      (client, "SET {first.name} = {tag}; {second.name} = [{tag}")
    :close(client, voice) => (client, "CLOSE {voice.name}")
    :show(client, voice) => (client, "SHOW {voice.name}")
    :cancel(client, voice, bar) => (client, "CANCEL {voice.name} {bar}")
    :clear(client, voice) => (client, "CLEAR {voice.name}")
    :disconnect(client) => {
      close(client.name)
      wait(1s)
      _ = send(client.name, "0 CLOSE nothing")
      return (client, [])
    }
  }

  (client, send(client.name, "{tag} {request}"))
}

// Puts each call's lines together, in their order, and leaves out an ERR's explanation.
fn by_call(lines: [Text]) -> List<Text> {
  lines
    .map(line => if line.contains(" ERR ") { line.words().list()[..3].join(" ") } else { line })
    .sorted_by(line => line.cut(' ').0)
}

type Actions = List<Action> where it.size <= 30

test "the server agrees with a plain model" (actions: Actions) with scenarios {
  // Random actions seldom meet, unless there are already voices at different bars and edits that
  // are waiting. The credit at the end plays whatever they leave.
  before: List<Action> = [
    :open(:ann, :drums, 0),
    :open(:ann, :bass, 1),
    :open(:bo, :keys, 2),
    :set(:bo, :drums, 2),
    :set(:ann, :bass, 3),
    :cue_two(:bo, :bar(2), :drums, :keys),
  ]
  after =
    Instrument.all.flat_map(voice => Client.all.map(client => Action.credit(client, voice, 30)))

  with_server(() => {
    var expected = Model()
    for client in Client.all { _ = send(client.name, "0 CLOSE nothing") }
    for tag, action in before + actions + after {
      expected.act(tag, action)
      (actor, reply) = perform(tag, action)
      for client in Client.all {
        lines = if client == actor { reply } else { receive(client.name) }
        expect by_call(lines) == by_call(expected.take_output(client))
      }
    }
  })
}
