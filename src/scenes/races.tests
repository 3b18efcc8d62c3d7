// Several clients that act at once.
import tasks
import server/scenarios { close, wait, write_bytes }
import ../main { receive, send, sounds_in, with_concert, with_server }
import ./cancel { already_played }
import ./clear { too_late_to_clear }

test "voices switch at the bar that the caller is told, whatever is granted meanwhile"
    with scenarios {
  with_server(() => {
    _ = send("drummer", "1 OPEN drums 0")
    _ = send("bassist", "1 OPEN bass 0")
    _ = send("ann", "1 SET drums = old*2; bass = old*2")
    _ = send("drummer", "2 CREDIT drums 1/4")
    _ = send("bassist", "2 CREDIT bass 1/4")
    _ = receive("ann")

    calls = [
      ("drummer", "3 CREDIT drums 1\n4 CREDIT drums 1"),
      ("bassist", "3 CREDIT bass 1/2\n4 CREDIT bass 3/2"),
      ("ann", "2 SET drums = new*2; bass = new*2"),
    ]
    replies = simulate(only: [], () => tasks.map(calls, ((client, lines)) => send(client, lines)))
    drums = replies[0] + send("drummer", "5 CREDIT drums 7/4")
    bass = replies[1] + send("bassist", "5 CREDIT bass 7/4")

    // These are the notes of bars 0 to 3, apart from the first.
    bar = replies[2][0].trim_prefix("2 WAIT ").to_int() else panic("the edit was refused")
    expected = List<Text>.filled_by(7, i => if (i + 1) / 2 < bar { "old" } else { "new" })
    expect sounds_in(drums) == expected and sounds_in(bass) == expected
    expect replies[2] + receive("ann") == ["2 WAIT {bar}", "2 OK {bar}"]
  })
}

test "of the edits that are made at once, one plays in every voice, and the rest miss"
    with scenarios {
  with_server(() => {
    _ = send("player", "1 OPEN drums\n2 OPEN bass")
    early = simulate(only: [], () => {
      tasks.map_index(3, i => send("performer-{i}", "1 SET drums = {i}; bass = {i}"))
    })

    heard = sounds_in(send("player", "3 CREDIT drums 1\n4 CREDIT bass 1"))
    expect heard.size == 2 and heard[0] == heard[1]
    for i, lines in early {
      last = if heard[0] == "{i}" { "1 OK 0" } else { "1 MISSED 0 drums=replaced bass=replaced" }
      expect lines + receive("performer-{i}") == ["1 WAIT 0", last]
    }
  })
}

test "a cue that's cancelled as it's reached is heard in every voice or in none" with scenarios {
  with_concert(() => {
    expect send("ann", "1 CUE 7 drums = a; bass = a") == ["1 WAIT 7"]
    calls = [
      ("player", "2 CREDIT drums 5/2"),
      ("bo", "1 CANCEL bass 7"),
      ("cy", "1 CANCEL bass 7"),
      ("di", "1 SHOW drums"),
    ]
    replies = simulate(only: [], () => tasks.map(calls, ((client, lines)) => send(client, lines)))
    heard = sounds_in(replies[0] + send("player", "3 CREDIT bass 3"))
    cancels = (replies[1] + replies[2]).sorted()

    // SHOW sees the cue waiting, or else what became of it.
    shown = replies[3][..replies[3].size - 1].join(", ")
    is_queued = shown == "1 PLAYING drums bd, 1 QUEUED drums 7 cue a"
    if cancels.has("1 OK") {
      expect cancels == ["1 ERR not-waiting bass has no edit waiting for bar 7", "1 OK"]
      expect heard == ["bd", "bd", "c2", "c2", "c2"]
      expect receive("ann") == ["1 MISSED 7 drums=cancelled bass=cancelled"]
      expect is_queued or shown == "1 PLAYING drums bd"
    } else {
      expect cancels == ["1 {already_played}", "1 {already_played}"]
      expect heard == ["bd", "a", "c2", "c2", "a"]
      expect receive("ann") == ["1 OK 7"]
      expect is_queued or replies[3] == ["1 PLAYING drums a", "1 OK 8"]
    }
  })
}

test "nobody sees a CLEAR half done, and what it drops is never heard" with scenarios {
  with_concert(() => {
    expect send("ann", "1 SET drums = a\n2 CUE 7 drums = b; bass = b\n3 CUE 8 drums = c")
      == ["1 WAIT 6", "2 WAIT 7", "3 WAIT 8"]
    calls = [
      ("player", "2 CREDIT bass 3"),
      ("bo", "1 CLEAR drums"),
      ("cy", "1 CLEAR drums"),
      ("di", "1 SHOW drums"),
    ]
    replies = simulate(only: [], () => tasks.map(calls, ((client, lines)) => send(client, lines)))
    heard = sounds_in(replies[0] + send("player", "3 CREDIT drums 7/2"))
    clears = (replies[1] + replies[2]).sorted()
    queued = replies[3].count(line => line.starts_with("1 QUEUED "))
    if clears.has("1 OK 3") {
      expect clears == ["1 OK 0", "1 OK 3"] and (queued == 0 or queued == 3)
      expect heard == ["c2", "c2", "c2", "bd", "bd", "bd"]
      expect receive("ann") == [
        "1 MISSED 6 drums=cancelled",
        "2 MISSED 7 drums=cancelled bass=cancelled",
        "3 MISSED 8 drums=cancelled",
      ]
    } else {
      expect clears == ["1 {too_late_to_clear} 7", "1 {too_late_to_clear} 7"] and queued == 3
      expect heard == ["c2", "c2", "b", "a", "b", "c"]
      expect receive("ann") == ["1 OK 6", "2 OK 7", "3 OK 8"]
    }
  })
}

test "a voice that's cleared as it plays keeps the pattern that it had reached" with scenarios {
  with_concert(() => {
    expect send("ann", "1 SET drums = a\n2 CUE 7 drums = b\n3 CUE 8 drums = c")
      == ["1 WAIT 6", "2 WAIT 7", "3 WAIT 8"]
    calls = [("player", "2 CREDIT drums 7/2"), ("bo", "1 CLEAR drums")]
    replies = simulate(only: [], () => tasks.map(calls, ((client, lines)) => send(client, lines)))
    dropped = replies[1][0].trim_prefix("1 OK ").to_int() else panic("the CLEAR was refused")
    expect sounds_in(replies[0]).join(" ") == ["a b c", "a b b", "a a a", "bd bd bd"][dropped]
    expect receive("ann").count(line => line.ends_with("drums=cancelled")) == dropped
  })
}

test "a player that stops reading holds up nobody, and its unsent bars can be edited"
    with scenarios {
  with_server(() => {
    _ = send("slow", "1 OPEN drums\n2 SET drums = bd*500")
    _ = write_bytes("slow", "3 CREDIT drums 1000\n", 0s)
    wait(1s)

    expect send("ann", "1 OPEN bass 0\n2 SET bass = c2\n3 CREDIT bass 1")
      == ["1 OK 0", "2 WAIT 0", "3 NOTE bass 0 1 c2", "2 OK 0", "3 OK 1"]
    reply = send("ann", "4 SET drums = ~")
    bar = reply[0].trim_prefix("4 WAIT ").to_int() else panic("the edit was refused")
    expect 0 < bar < 100

    wait(2m)
    expect receive("ann") == ["4 MISSED {bar} drums=closed"]
  })
}

test "an edit that races with a disconnect is refused or missed, and is answered once"
    with scenarios {
  with_server(() => {
    _ = send("player", "1 OPEN drums\n2 OPEN bass")
    _ = send("ann", "1 OPEN keys")
    replies = simulate(only: [], () => tasks.map_index(2, i => {
      if i == 0 { return send("ann", "2 SET keys = c4; drums = bd; bass = c2") }
      close("player")
      []
    }))

    lines = replies[0] + send("ann", "3 CREDIT keys 1")
    expect lines == ["2 ERR not-open drums has no player", "3 OK 1"]
      or lines == [
        "2 WAIT 0",
        "3 NOTE keys 0 1 c4",
        "2 MISSED 0 keys=playing drums=closed bass=closed",
        "3 OK 1",
      ]
  })
}
