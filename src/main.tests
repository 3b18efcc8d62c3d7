// These tests run the real main on a simulated network and clock, so a wait takes no time and a
// race can be repeated.
import tasks
import server/scenarios { checkpoint, close, send_sigterm, wait, write_bytes }

fn with_server(scenario: fn()) {
  scenarios.run(main, settings: ["--listen", "127.0.0.1:8090"], scenario)
}

fn lines_of(bytes: [u8]) -> List<Text> { bytes.utf8_lossy().lines().map(line => copy line) }

// Sends a line on the named connection, which stays open, and returns the lines that arrive within
// a second.
fn send(connection: Str, line: Str) -> List<Text> {
  lines_of(write_bytes(connection, "{line}\n", 1s).bytes())
}

fn receive(connection: Str) -> List<Text> { lines_of(write_bytes(connection, "", 1s).bytes()) }

// ## Streams

test "a voice has one player, until that closes it or disconnects" with scenarios {
  with_server(() => {
    expect send("ann", "1 OPEN drums") == ["1 OK 0"]
    expect send("bo", "1 OPEN drums") == ["1 ERR already-open drums has a player"]
    expect send("bo", "2 CLOSE drums") == ["2 ERR not-yours drums belongs to another player"]
    expect send("ann", "2 CLOSE drums") == ["2 OK"]
    expect send("ann", "3 CLOSE drums") == ["3 ERR not-open drums has no player"]

    expect send("bo", "3 OPEN drums") == ["3 OK 0"]
    close("bo")
    wait(1s)
    expect send("ann", "4 OPEN drums") == ["4 OK 0"]
  })
}

test "of the players that open a voice at once, one gets it" with scenarios {
  with_server(() => {
    replies = simulate(only: [], () => tasks.map_index(3, i => send("player-{i}", "1 OPEN drums")))
    expect replies.count(reply => reply == ["1 OK 0"]) == 1
    expect replies.count(reply => reply == ["1 ERR already-open drums has a player"]) == 2
  })
}

test "credit adds up exactly, and only the voice's player can grant it" with scenarios {
  with_server(() => {
    expect send("ann", "1 OPEN drums") == ["1 OK 0"]
    expect send("ann", "2 CREDIT drums 1/3") == ["2 OK 1/3"]
    expect send("bo", "1 CREDIT drums 1") == ["1 ERR not-yours drums belongs to another player"]
    expect send("ann", "3 CREDIT drums 14/12") == ["3 OK 3/2"]
    expect send("ann", "4 CREDIT drums 0") == ["4 OK 3/2"]
  })
}

test "credit that's refused doesn't move the stream" with scenarios {
  with_server(() => {
    expect send("ann", "1 OPEN drums\n2 CREDIT drums 1/2") == ["1 OK 0", "2 OK 1/2"]
    expect send("ann", "3 CREDIT drums -1")
      == ["3 ERR syntax expected CREDIT voice bars, such as 1/4"]
    expect send("ann", "4 CREDIT drums 1025") == ["4 ERR limit that's too much credit for one call"]
    expect send("ann", "5 CREDIT drums 1/999999937")
      == ["5 ERR limit the stream would end up too late, or at too fine a fraction"]
    expect send("ann", "6 CREDIT drums 1024") == ["6 OK 2049/2"]
  })
}

test "a new voice joins the others at their next bar, unless its player chooses" with scenarios {
  with_server(() => {
    expect send("ann", "1 OPEN drums 8\n2 CREDIT drums 1/2") == ["1 OK 8", "2 OK 17/2"]
    expect send("bo", "1 OPEN bass") == ["1 OK 9"]
    expect send("bo", "2 OPEN keys 0") == ["2 OK 0"]
  })
}

// ## Connections

test "a client that doesn't begin with a command is disconnected" with scenarios {
  with_server(() => {
    reply = write_bytes("ann", "HELO there\n1 OPEN drums\n", 1s)
    expect reply.bytes() == "* ERR syntax expected a tag and a command, as in: 1 OPEN drums\n"
    expect reply.is_closed()
  })
}

test "later bad lines are refused, and the client keeps its voices" with scenarios {
  with_server(() => {
    unknown = "ERR syntax expected a tag and a command, as in: 1 OPEN drums"
    expect send("ann", "1 open drums") == ["1 OK 0"]
    expect send("ann", "") == []
    expect send("ann", "2 PLAY drums") == ["2 {unknown}"]
    expect send("ann", "? CLOSE drums") == ["* {unknown}"]
    expect send("ann", "3 CLOSE dr/ums") == ["3 ERR syntax expected CLOSE voice"]
    expect send("ann", "4 CLOSE {"x".repeat(5000)}") == ["4 ERR limit the line is too long"]
    wait(24h)
    expect send("ann", "5 CLOSE drums") == ["5 OK"]
  })
}

test "a shutdown says goodbye, and doesn't wait for an idle client" with scenarios {
  with_server(() => {
    expect send("ann", "1 OPEN drums") == ["1 OK 0"]
    since = checkpoint()
    send_sigterm()
    expect since.exit_codes() == [0]
    expect checkpoint().at - since.at < 1000
    expect receive("ann") == ["* BYE the server is shutting down"]
  })
}
