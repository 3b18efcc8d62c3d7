// SHOW.
import server/scenarios
import ../main { receive, send, with_concert, with_server }

test "an edit is shown as queued until its bar has begun" with scenarios {
  with_concert(() => {
    expect send("ann", "1 CUE 16 drums =   bd  [sn]  \n2 SET drums = ~")
      == ["1 WAIT 16", "2 WAIT 6"]
    lines: List<Text> = [
      "3 PLAYING drums bd",
      "3 QUEUED drums 6 set ~",
      "3 QUEUED drums 16 cue bd  [sn]",
    ]
    expect send("ann", "3 show drums") == lines + ["3 OK 11/2"]
    _ = send("player", "4 CREDIT drums 1/2")
    expect send("ann", "3 show drums") == lines + ["3 OK 6"]
    _ = send("player", "5 CREDIT drums 1/4")
    expect receive("ann") == ["2 OK 6"]
    expect send("ann", "3 show drums")
      == ["3 PLAYING drums ~", "3 QUEUED drums 16 cue bd  [sn]", "3 OK 25/4"]
  })
}

test "anyone can see what a voice is playing, and its waiting edits as they were typed"
    with scenarios {
  with_server(() => {
    _ = send("player", "1 OPEN drums 2\n2 OPEN bass 4")
    expect send("bo", "1 SHOW drums") == ["1 PLAYING drums ~", "1 OK 2"]
    expect send("bo", "2 SHOW keys") == ["2 ERR not-open keys has no player"]

    _ = send("ann", "1 SET drums = \t[bd]  sn*02 \r\n2 SET bass=<c2>;drums= [~] ")
    expect send("bo", "3 show drums") == [
      "3 PLAYING drums ~",
      "3 QUEUED drums 2 set [bd]  sn*02",
      "3 QUEUED drums 4 set [~]",
      "3 OK 2",
    ]
    _ = send("player", "3 CREDIT drums 1/8")
    expect send("bo", "4 SHOW drums")
      == ["4 PLAYING drums [bd]  sn*02", "4 QUEUED drums 4 set [~]", "4 OK 17/8"]
  })
}
