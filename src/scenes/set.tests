// SET, and the mistakes that leave every voice as it was.
import server/scenarios { close, wait }
import ../main { receive, send, with_server }

test "an edit waits for the next bar, and its call finishes when that bar is sent" with scenarios {
  with_server(() => {
    expect send("player", "1 OPEN drums") == ["1 OK 0"]
    expect send("ann", "a SET drums = bd [sn hh]") == ["a WAIT 0"]
    expect send("player", "2 CREDIT drums 1/2") == ["2 NOTE drums 0 1/2 bd", "2 OK 1/2"]
    expect receive("ann") == ["a OK 0"]

    expect send("ann", "b SET drums = cp*3") == ["b WAIT 1"]
    expect send("player", "3 CREDIT drums 1/2")
      == ["3 NOTE drums 1/2 1/4 sn", "3 NOTE drums 3/4 1/4 hh", "3 OK 1"]
    wait(1h)
    expect receive("ann") == []
    expect send("player", "4 CREDIT drums 1/8") == ["4 NOTE drums 1 1/3 cp", "4 OK 9/8"]
    expect receive("ann") == ["b OK 1"]
  })
}

test "one client can edit voices and then grant the credit that they're waiting for"
    with scenarios {
  with_server(() => {
    _ = send("ann", "1 OPEN drums\n2 OPEN bass\n3 CREDIT drums 3/2")
    expect send("ann", "4 SET drums = bd; bass = <c2 e2 g2>") == ["4 WAIT 2"]
    expect send("ann", "5 CREDIT drums 1") == ["5 NOTE drums 2 1 bd", "5 OK 5/2"]
    expect send("ann", "6 CREDIT bass 4")
      == ["6 NOTE bass 2 1 g2", "4 OK 2", "6 NOTE bass 3 1 c2", "6 OK 4"]
  })
}

test "an edit with a mistake anywhere in it changes no voice" with scenarios {
  usage = "syntax expected SET voice = pattern, with a semicolon before each further voice"
  (rest, refusal) = each(
    ("bass = c2 [e2", "pattern bass 7 expected ]"),
    ("bass =", "pattern bass 1 expected a sound, a rest or a group"),
    ("bass = c2*9999*2", "pattern bass 1 a bar can have 10000 steps at most"),
    ("bass = {"c2 ".repeat(3000)}", "limit the line is too long"),
    ("bass c2", usage),
    ("", usage),
    ("base = c2", "not-open base has no player"),
    ("drums = hh", "syntax drums is named twice"),
  )
  with_server(() => {
    _ = send("ann", "1 OPEN drums\n2 OPEN bass\n3 SET drums = bd\n4 CREDIT drums 1")
    expect send("ann", "5 SET bass = g2") == ["5 WAIT 0"]
    expect send("ann", "6 SET drums = sn; {rest}") == ["6 ERR {refusal}"]
    expect send("ann", "7 CREDIT drums 1") == ["7 NOTE drums 1 1 bd", "7 OK 2"]
    expect send("ann", "8 CREDIT bass 1") == ["8 NOTE bass 0 1 g2", "5 OK 0", "8 OK 1"]
  })
}

test "the longest choices all count toward a bar's steps, even if they never meet" with scenarios {
  with_server(() => {
    expect send("ann", "1 OPEN drums") == ["1 OK 0"]
    expect send("ann", "2 SET drums = <a*5000 ~> <~ b*4996>")
      == ["2 ERR pattern drums 1 a bar can have 10000 steps at most"]
    expect send("ann", "3 SET drums = <a*5000 ~> <~ b*4995>") == ["3 WAIT 0"]
  })
}

test "a slip with a colon is refused, and the previous pattern plays on" with scenarios {
  with_server(() => {
    _ = send("ann", "1 OPEN drums\n2 SET drums = bd sn\n3 CREDIT drums 1")
    for (request, column) in [
      ("SET drums = [bd sn]:3", 8),
      ("SET drums = bd(3,8):2", 8),
      ("SET drums = bd:<1 2>", 1),
      ("SET drums = bd :3", 4),
      ("CUE 1 drums = hh sn:", 4),
    ] {
      expect send("ann", "x {request}")
        == ["x ERR pattern drums {column} a sound can't begin or end with a colon"]
    }

    expect send("ann", "4 CREDIT drums 1")
      == ["4 NOTE drums 1 1/2 bd", "4 NOTE drums 3/2 1/2 sn", "4 OK 2"]
  })
}

test "a sound can have colons inside it, and needs no space before a bracket" with scenarios {
  with_server(() => {
    expect send("ann", "1 OPEN drums\n2 SET drums = bd:3[sn:1 a:b:c]~") == ["1 OK 0", "2 WAIT 0"]
    expect send("ann", "3 CREDIT drums 1") == [
      "3 NOTE drums 0 1/3 bd:3",
      "3 NOTE drums 1/3 1/6 sn:1",
      "3 NOTE drums 1/2 1/6 a:b:c",
      "2 OK 0",
      "3 OK 1",
    ]
  })
}

test "an edit that one voice has no room for changes none of the others" with scenarios {
  with_server(() => {
    _ = send("player", "1 OPEN fast\n2 OPEN stalled")
    for bar in 0..16 {
      expect send("ann", "{bar} SET fast = old; stalled = old") == ["{bar} WAIT {bar}"]
      _ = send("player", "4 CREDIT fast 1")
    }

    expect send("ann", "x SET fast = new; stalled = new")
      == ["x ERR limit too many edits are waiting for one voice"]
    expect send("player", "5 CREDIT fast 1") == ["5 NOTE fast 16 1 old", "5 OK 17"]
  })
}

test "a voice that has no room for another edit can still be silenced" with scenarios {
  with_server(() => {
    _ = send("player", "1 OPEN fast\n2 OPEN stalled")
    for bar in 0..16 {
      expect send("ann", "{bar} SET fast = old; stalled = old") == ["{bar} WAIT {bar}"]
      _ = send("player", "3 CREDIT fast 1")
    }

    expect send("bo", "1 SET stalled = ~") == ["1 WAIT 0"]
    expect receive("ann")
      == List<Text>.filled_by(16, bar => "{bar} MISSED {bar} fast=playing stalled=replaced")
    expect send("player", "4 CREDIT stalled 17") == ["4 OK 17"]
    expect send("player", "5 CREDIT fast 1") == ["5 NOTE fast 16 1 old", "5 OK 17"]
  })
}

test "a performer is told if an edit never plays, and can leave without undoing one"
    with scenarios {
  with_server(() => {
    _ = send("player", "1 OPEN drums\n2 OPEN bass")
    expect send("ann", "1 SET drums = bd") == ["1 WAIT 0"]
    expect send("bo", "1 SET drums = sn") == ["1 WAIT 0"]
    expect receive("ann") == ["1 MISSED 0 drums=replaced"]
    close("bo")
    wait(1s)
    expect send("player", "3 CREDIT drums 1") == ["3 NOTE drums 0 1 sn", "3 OK 1"]

    expect send("ann", "2 SET drums = hh; bass = c2") == ["2 WAIT 1"]
    expect send("player", "4 CREDIT drums 1") == ["4 NOTE drums 1 1 hh", "4 OK 2"]
    close("player")
    expect receive("ann") == ["2 MISSED 1 drums=playing bass=closed"]
  })
}
