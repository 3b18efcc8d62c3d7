// CLEAR.
import server/scenarios
import ../main { receive, send, sounds_in, with_concert, with_server }

test "CLEAR drops a voice's SETs and cues, and it carries on as it was" with scenarios {
  with_concert(() => {
    expect send("ann", "1 SET drums = hh\n2 CUE 7 drums = sn*4\n3 CUE %8 drums = bd*2")
      == ["1 WAIT 6", "2 WAIT 7", "3 WAIT 8"]
    expect send("ann", "4 CLEAR drums") == [
      "4 OK 3",
      "1 MISSED 6 drums=cancelled",
      "2 MISSED 7 drums=cancelled",
      "3 MISSED 8 drums=cancelled",
    ]
    expect send("ann", "5 SHOW drums") == ["5 PLAYING drums bd", "5 OK 11/2"]
    expect send("player", "6 CREDIT drums 7/2")
      == ["6 NOTE drums 6 1 bd", "6 NOTE drums 7 1 bd", "6 NOTE drums 8 1 bd", "6 OK 9"]
  })
}

test "CLEAR takes one open voice, which needn't have anything waiting" with scenarios {
  (line, reply) = each(
    ("clear drums", "OK 0"),
    ("CLEAR nobody", "ERR not-open nobody has no player"),
    ("CLEAR", "ERR syntax expected CLEAR voice"),
    ("CLEAR drums 8", "ERR syntax expected CLEAR voice"),
    ("CLEAR drums bass", "ERR syntax expected CLEAR voice"),
    ("CLEAR dr/ums", "ERR syntax expected CLEAR voice"),
  )
  client = each("ann", "newcomer")
  with_concert(() => { expect send(client, "1 {line}") == ["1 {reply}"] })
}

test "anyone can clear a voice, and calls that don't wait for it still play" with scenarios {
  with_concert(() => {
    expect send("ann", "1 CUE 8 drums = a\n2 CUE 8 bass = b") == ["1 WAIT 8", "2 WAIT 8"]
    expect send("bo", "3 CLEAR drums") == ["3 OK 1"]
    expect receive("ann") == ["1 MISSED 8 drums=cancelled"]
    expect send("player", "4 CREDIT bass 4") == [
      "4 NOTE bass 5 1 c2", "4 NOTE bass 6 1 c2", "4 NOTE bass 7 1 c2", "4 NOTE bass 8 1 b",
      "4 OK 9",
    ]
    expect receive("ann") == ["2 OK 8"]
  })
}

test "CLEAR leaves an edit whose bar has begun" with scenarios {
  with_concert(() => {
    expect send("ann", "1 SET drums = a b\n2 CUE 8 drums = c") == ["1 WAIT 6", "2 WAIT 8"]
    expect send("player", "3 CREDIT drums 3/4") == ["3 NOTE drums 6 1/2 a", "3 OK 25/4"]
    expect receive("ann") == ["1 OK 6"]
    expect send("ann", "4 CLEAR drums") == ["4 OK 1", "2 MISSED 8 drums=cancelled"]
    expect send("player", "5 CREDIT drums 2") == [
      "5 NOTE drums 13/2 1/2 b",
      "5 NOTE drums 7 1/2 a",
      "5 NOTE drums 15/2 1/2 b",
      "5 NOTE drums 8 1/2 a",
      "5 OK 33/4",
    ]
  })
}

test "CLEAR makes room for more cues, and doesn't bring back one that was replaced" with scenarios {
  with_concert(() => {
    expect send("ann", "1 CUE 10 drums = a") == ["1 WAIT 10"]
    for bar in 11..=25 {
      expect send("ann", "{bar} CUE {bar} drums = a") == ["{bar} WAIT {bar}"]
    }

    expect send("ann", "2 CUE 10 drums = b") == ["2 WAIT 10", "1 MISSED 10 drums=replaced"]
    later = List<Text>.filled_by(15, i => "{11 + i} MISSED {11 + i} drums=cancelled")
    expect send("ann", "3 CLEAR drums") == ["3 OK 16", "2 MISSED 10 drums=cancelled"] + later
    expect send("ann", "4 CUE 26 drums = c") == ["4 WAIT 26"]
    expect sounds_in(send("player", "5 CREDIT drums 43/2")) == List<Text>.filled(20, "bd") + ["c"]
  })
}

test "a call that's cleared from one voice is heard in none" with scenarios {
  with_concert(() => {
    expect send("ann", "1 CUE 7 drums = a; bass = a\n2 CUE 8 bass = b") == ["1 WAIT 7", "2 WAIT 8"]
    expect send("ann", "3 CLEAR drums") == ["3 OK 1", "1 MISSED 7 drums=cancelled bass=cancelled"]
    expect sounds_in(send("player", "4 CREDIT drums 7/2")) == ["bd", "bd", "bd"]
    expect sounds_in(send("player", "5 CREDIT bass 4")) == ["c2", "c2", "c2", "b"]
  })
}

test "that's so even where it's another voice's rest" with scenarios {
  with_server(() => {
    expect send("ann", "0 OPEN drums 0\n0 OPEN bass 0") == ["0 OK 0", "0 OK 0"]
    expect send("ann", "1 CUE 1 bass = ~; drums = sn") == ["1 WAIT 1"]
    expect send("ann", "2 SET bass = c2") == ["2 WAIT 0"]
    expect send("ann", "3 CLEAR drums") == ["3 OK 1", "1 MISSED 1 bass=cancelled drums=cancelled"]
    expect send("ann", "4 CREDIT bass 2")
      == ["4 NOTE bass 0 1 c2", "2 OK 0", "4 NOTE bass 1 1 c2", "4 OK 2"]
  })
}

test "CLEAR leaves a call that now only waits for other voices" with scenarios {
  with_concert(() => {
    expect send("ann", "1 CUE 7 drums = a; bass = a\n2 CUE 7 drums = b") == ["1 WAIT 7", "2 WAIT 7"]
    expect send("ann", "3 CLEAR drums") == ["3 OK 1", "2 MISSED 7 drums=cancelled"]
    expect sounds_in(send("player", "4 CREDIT bass 3")) == ["c2", "c2", "a"]
    expect receive("ann") == ["1 MISSED 7 drums=replaced bass=playing"]
  })
}

pub const too_late_to_clear = "ERR late another voice has already played the call for bar"

test "CLEAR drops nothing while another voice has played one of the calls" with scenarios {
  with_concert(() => {
    expect send("ann", "1 SET drums = a\n2 CUE 7 drums = b; bass = b\n3 CUE 8 drums = c")
      == ["1 WAIT 6", "2 WAIT 7", "3 WAIT 8"]
    expect sounds_in(send("player", "4 CREDIT bass 3")) == ["c2", "c2", "b"]
    expect send("ann", "5 CLEAR drums") == ["5 {too_late_to_clear} 7"]
    expect sounds_in(send("player", "6 CREDIT drums 2")) == ["a", "b"]
    expect receive("ann") == ["1 OK 6", "2 OK 7"]
    expect send("ann", "7 CLEAR drums") == ["7 OK 1", "3 MISSED 8 drums=cancelled"]
  })
}

test "that call can be replaced in this voice, which can then be cleared" with scenarios {
  with_concert(() => {
    expect send("ann", "1 CUE 7 drums = a; bass = a") == ["1 WAIT 7"]
    _ = send("player", "2 CREDIT bass 3")
    expect send("ann", "3 CUE 7 drums = ~")
      == ["3 WAIT 7", "1 MISSED 7 drums=replaced bass=playing"]
    expect send("ann", "4 CLEAR drums") == ["4 OK 1", "3 MISSED 7 drums=cancelled"]
    expect sounds_in(send("player", "5 CREDIT drums 2")) == ["bd", "bd"]
  })
}

test "a CLEAR and then a rest stop a voice for good" with scenarios {
  with_concert(() => {
    expect send("ann", "1 CUE 8 drums = sn") == ["1 WAIT 8"]
    expect send("ann", "2 CLEAR drums\n3 SET drums = ~")
      == ["2 OK 1", "1 MISSED 8 drums=cancelled", "3 WAIT 6"]
    expect send("player", "4 CREDIT drums 1024") == ["4 OK 2059/2"]
  })
}
