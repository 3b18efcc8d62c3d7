// Bad lines, lost links and shutting down.
import sockets { SocketOption }
import server/scenarios { checkpoint, send_sigterm, wait, write_bytes }
import ../main { lines_of, receive, send, with_server }

test "a client that doesn't begin with a command is disconnected" with scenarios {
  with_server(() => {
    reply = write_bytes("ann", "HELO there\n1 OPEN drums\n", 1s)
    expect reply.bytes() == "* ERR syntax expected a tag and a command, as in: 1 OPEN drums\n"
    expect reply.is_closed()
  })
}

test "so is one whose first line is blank or too long" with scenarios {
  (line, answer) = each(
    ("", "* ERR syntax expected a tag and a command, as in: 1 OPEN drums"),
    ("{"x".repeat(9000)}", "* BYE the first line is too long"),
  )
  with_server(() => {
    reply = write_bytes("ann", "{line}\n", 1s)
    expect lines_of(reply.bytes()) == [answer]
    expect reply.is_closed()
  })
}

test "a first command with a mistake in it keeps the connection" with scenarios {
  with_server(() => {
    reply = write_bytes("ann", "1 OPEN\n", 1s)
    expect reply.bytes() == "1 ERR syntax expected OPEN voice [bar]\n"
    expect not reply.is_closed()
    expect send("ann", "2 OPEN drums") == ["2 OK 0"]
  })
}

test "a line can have 8,192 bytes before its line feed, and no more" with scenarios {
  with_server(() => {
    expect send("ann", "1 OPEN drums") == ["1 OK 0"]
    expect send("ann", "2 SET drums = bd".pad_end(8192)) == ["2 WAIT 0"]
    expect send("ann", "3 SET drums = sn".pad_end(8193)) == ["3 ERR limit the line is too long"]
    expect send("ann", "4 CREDIT drums 1") == ["4 NOTE drums 0 1 bd", "2 OK 0", "4 OK 1"]
  })
}

test "later bad lines are refused, and the client keeps its voices" with scenarios {
  with_server(() => {
    unknown = "ERR syntax expected a tag and a command, as in: 1 OPEN drums"
    expect send("ann", "1 open drums") == ["1 OK 0"]
    expect send("ann", "") == []
    expect send("ann", "2 PLAY drums") == ["2 {unknown}"]
    expect send("ann", "? CLOSE drums") == ["* {unknown}"]
    expect send("ann", "3 CLOSE dr/ums") == ["3 ERR syntax expected CLOSE voice"]
    expect send("ann", "4 CLOSE {"x".repeat(9000)}") == ["4 ERR limit the line is too long"]
    wait(24h)
    expect send("ann", "5 CLOSE drums") == ["5 OK"]
  })
}

test "a malformed call is refused, and changes nothing" with scenarios {
  (line, refusal) = each(
    ("4", "a tag and a command, as in: 1 OPEN drums"),
    ("4 OPEN", "OPEN voice [bar]"),
    ("4 OPEN bass 1 2", "OPEN voice [bar]"),
    ("4 OPEN bass 1/2", "OPEN voice [bar]"),
    ("4 OPEN bass 1000000001", "OPEN voice [bar]"),
    ("4 CREDIT drums", "CREDIT voice bars, such as 1/4"),
    ("4 CREDIT drums 1 2", "CREDIT voice bars, such as 1/4"),
    ("4 CREDIT drums 1/0", "CREDIT voice bars, such as 1/4"),
    ("4 CLOSE drums bass", "CLOSE voice"),
    ("4 SHOW", "SHOW voice"),
    ("4 SHOW drums bass", "SHOW voice"),
    ("4 CANCEL drums", "CANCEL voice bar"),
    ("4 CANCEL drums 1 2", "CANCEL voice bar"),
    ("4 CANCEL drums %8", "CANCEL voice bar"),
    ("4 CANCEL drums 1000000001", "CANCEL voice bar"),
    ("4 SET", "SET voice = pattern, with a semicolon before each further voice"),
    ("4 SET drums", "SET voice = pattern, with a semicolon before each further voice"),
  )
  with_server(() => {
    _ = send("ann", "1 OPEN drums\n2 SET drums = bd\n3 CREDIT drums 1")
    expect send("ann", line) == ["4 ERR syntax expected {refusal}"]
    expect send("ann", "5 CREDIT drums 1\n6 OPEN bass")
      == ["5 NOTE drums 1 1 bd", "5 OK 2", "6 OK 2"]
  })
}

test "a call's answer doesn't wait for the rest of a line that its caller has begun"
    with scenarios {
  with_server(() => {
    _ = send("player", "1 OPEN drums")
    expect lines_of(write_bytes("ann", "1 SET drums = bd\n2 SET dr", 1s).bytes()) == ["1 WAIT 0"]
    _ = send("player", "2 CREDIT drums 1")
    expect receive("ann") == ["1 OK 0"]
    expect send("ann", "ums = sn") == ["2 WAIT 1"]
  })
}

fn time_set_for(option: SocketOption) -> Duration {
  last_set = Sockets.set_option.calls.last_where(call => call.args.what == option)
  :time(time) = last_set?.args.value else panic("{option.name} wasn't set")
  time
}

// The simulated network has no TCP timers, so slow/link.py checks what comes of these.
test "the system is told to give up on a lost link in time, but not on a short outage"
    with scenarios {
  lines = each("", "\n", "\n\n2 SHOW drums")
  with_server(() => {
    _ = send("ann", "1 OPEN drums{lines}")
    patience = time_set_for(:user_timeout)
    expect 2 * 20s < patience < 150s / 2
    expect time_set_for(:keepalive_idle) + 20s + time_set_for(:keepalive_interval) < patience
    expect if lines == "\n" { patience < 150s / 3 } else { patience >= 1m }
  })
}

test "a shutdown says goodbye, and doesn't wait for an idle client" with scenarios {
  with_server(() => {
    expect send("ann", "1 OPEN drums") == ["1 OK 0"]
    since = checkpoint()
    send_sigterm()
    expect since.exit_codes() == [0]
    expect checkpoint().at - since.at < 1000
    expect receive("ann") == ["* BYE the server is shutting down"]
  })
}

test "a shutdown answers an edit that has already arrived" with scenarios {
  with_server(() => {
    expect send("ann", "1 OPEN drums") == ["1 OK 0"]
    _ = write_bytes("ann", "2 SET drums = bd\n3 SET drums = sn\n", 0s)
    send_sigterm()
    expect receive("ann")
      == ["2 WAIT 0", "3 WAIT 0", "2 MISSED 0 drums=replaced", "* BYE the server is shutting down"]
  })
}
