// CUE, and how cues wait beside SETs.
import server/scenarios { close }
import ../main { receive, send, with_concert, with_server }

test "a tweak, a fill and a drop each play at their own bar" with scenarios {
  with_concert(() => {
    expect send("ann", "1 CUE %8 drums = bd bd; bass = <e2 g2>") == ["1 WAIT 8"]
    expect send("ann", "2 CUE 7 drums = sn*2") == ["2 WAIT 7"]
    expect send("ann", "3 SET drums = hh") == ["3 WAIT 6"]
    expect send("player", "4 CREDIT drums 7/2") == [
      "4 NOTE drums 6 1 hh",
      "4 NOTE drums 7 1/2 sn",
      "4 NOTE drums 15/2 1/2 sn",
      "4 NOTE drums 8 1/2 bd",
      "4 NOTE drums 17/2 1/2 bd",
      "4 OK 9",
    ]
    expect receive("ann") == ["3 OK 6", "2 OK 7"]
    expect send("player", "5 CREDIT bass 4") == [
      "5 NOTE bass 5 1 c2", "5 NOTE bass 6 1 c2", "5 NOTE bass 7 1 c2", "5 NOTE bass 8 1 e2",
      "5 OK 9",
    ]
    expect receive("ann") == ["1 OK 8"]
  })
}

const cue_usage = "CUE when voice = pattern, where when is a bar, or a phrase from %1 to %256"

test "a cue is for the bar or the phrase that it names, if that's within reach" with scenarios {
  (line, reply) = each(
    ("CUE 5 drums = a; bass = a", "ERR late the earliest bar that can be cued is 6"),
    ("cue 5 bass = a", "WAIT 5"),
    ("CUE %5 bass = a", "WAIT 5"),
    ("CUE %5 drums = a", "WAIT 10"),
    ("CUE %1 drums = a", "WAIT 6"),
    ("CUE %256 drums = a", "WAIT 256"),
    ("CUE 262 drums = a", "WAIT 262"),
    ("CUE 263 drums = a", "ERR limit the latest bar that can be cued is 262"),
    ("CUE 2 drums = bd [sn", "ERR pattern drums 7 expected ]"),
    ("CUE 2 nobody = a", "ERR not-open nobody has no player"),
    ("CUE 263 drums = a; drums = b", "ERR syntax drums is named twice"),
  )
  with_concert(() => { expect send("bo", "1 {line}") == ["1 {reply}"] })
}

test "a malformed cue is refused" with scenarios {
  rest = each(
    "%0 drums = a",
    "%257 drums = a",
    "15/2 drums = a",
    "1000000001 drums = a",
    "drums = a",
    "% 8 drums = a",
    "%%8 drums = a",
    "-8 drums = a",
    "+8 drums = a",
    "8drums = a",
    "8 drums",
    "8",
    "",
  )
  with_concert(() => {
    expect send("bo", "1 CUE {rest}") == ["1 ERR syntax expected {cue_usage}"]
  })
}

test "a phrase can begin at the first bar or the last, and no later" with scenarios {
  with_server(() => {
    expect send("ann", "1 OPEN late 999999999\n2 OPEN early 0") == ["1 OK 999999999", "2 OK 0"]
    expect send("ann", "3 CUE %7 early = a") == ["3 WAIT 0"]
    expect send("ann", "4 CUE %256 late = a") == ["4 WAIT 1000000000"]
    expect send("ann", "5 CUE %7 late = a")
      == ["5 ERR limit the next phrase would begin after the last bar"]
  })
}

test "a voice holds 16 cues, which leave room for a SET" with scenarios {
  with_concert(() => {
    for bar in 10..=25 {
      expect send("ann", "{bar} CUE {bar} drums = a") == ["{bar} WAIT {bar}"]
    }

    expect send("ann", "1 CUE 26 bass = a; drums = a")
      == ["1 ERR limit too many edits are waiting for one voice"]
    expect send("ann", "2 SHOW bass") == ["2 PLAYING bass c2", "2 OK 5"]
    expect send("ann", "3 CUE 25 drums = b") == ["3 WAIT 25", "25 MISSED 25 drums=replaced"]
    expect send("ann", "4 SET drums = ~") == ["4 WAIT 6"]
    expect send("ann", "5 SHOW drums").count(line => line.starts_with("5 QUEUED drums ")) == 17
  })
}

test "closing a voice ends all of its 16 SETs and 16 cues, in the order of their bars"
    with scenarios {
  is_leaving = each(false, true)
  with_server(() => {
    _ = send("player", "1 OPEN stalled 0")
    _ = send("drummer", "1 OPEN fast 0")
    for bar in 0..32 {
      verb = if bar % 2 == 0 { "SET" } else { "CUE {bar}" }
      expect send("ann", "{bar} {verb} fast = a; stalled = a") == ["{bar} WAIT {bar}"]
      _ = send("drummer", "2 CREDIT fast 1")
    }

    if is_leaving { close("player") } else { expect send("player", "2 CLOSE stalled") == ["2 OK"] }
    expect receive("ann")
      == List<Text>.filled_by(32, bar => "{bar} MISSED {bar} fast=playing stalled=closed")
    expect send("ann", "x SHOW stalled") == ["x ERR not-open stalled has no player"]
  })
}
