// OPEN, CREDIT and CLOSE.
import tasks
import server/scenarios { close, wait }
import ../main { send, sounds_in, with_server }

test "a voice has one player, until that closes it or disconnects" with scenarios {
  with_server(() => {
    expect send("ann", "1 OPEN drums") == ["1 OK 0"]
    expect send("bo", "1 OPEN drums") == ["1 ERR already-open drums has a player"]
    expect send("bo", "2 CLOSE drums") == ["2 ERR not-yours drums belongs to another player"]
    expect send("ann", "2 CLOSE drums") == ["2 OK"]
    expect send("ann", "3 CLOSE drums") == ["3 ERR not-open drums has no player"]

    expect send("bo", "3 OPEN drums") == ["3 OK 0"]
    close("bo")
    wait(1s)
    expect send("ann", "4 OPEN drums") == ["4 OK 0"]
  })
}

test "of the players that open a voice at once, one gets it" with scenarios {
  with_server(() => {
    replies = simulate(only: [], () => tasks.map_index(3, i => send("player-{i}", "1 OPEN drums")))
    expect replies.count(reply => reply == ["1 OK 0"]) == 1
    expect replies.count(reply => reply == ["1 ERR already-open drums has a player"]) == 2
  })
}

test "credit adds up exactly, and only the voice's player can grant it" with scenarios {
  with_server(() => {
    expect send("ann", "1 OPEN drums") == ["1 OK 0"]
    expect send("ann", "2 CREDIT drums 1/3") == ["2 OK 1/3"]
    expect send("bo", "1 CREDIT drums 1") == ["1 ERR not-yours drums belongs to another player"]
    expect send("ann", "3 CREDIT drums 14/12") == ["3 OK 3/2"]
    expect send("ann", "4 CREDIT drums 0") == ["4 OK 3/2"]
  })
}

test "credit that's refused doesn't move the stream" with scenarios {
  with_server(() => {
    expect send("ann", "1 OPEN drums\n2 CREDIT drums 1/2") == ["1 OK 0", "2 OK 1/2"]
    expect send("ann", "3 CREDIT drums -1")
      == ["3 ERR syntax expected CREDIT voice bars, such as 1/4"]
    expect send("ann", "4 CREDIT drums 1025") == ["4 ERR limit that's too much credit for one call"]
    expect send("ann", "5 CREDIT drums 1/999999937")
      == ["5 ERR limit the stream would end up too late, or at too fine a fraction"]
    expect send("ann", "6 CREDIT drums 1024") == ["6 OK 2049/2"]
  })
}

test "a credit that's no time at all, even in lowest terms, is a mistake of syntax" with scenarios {
  with_server(() => {
    usage = "ERR syntax expected CREDIT voice bars, such as 1/4"
    expect send("ann", "1 OPEN drums") == ["1 OK 0"]
    expect send("ann", "2 CREDIT drums 1000000001") == ["2 {usage}"]
    expect send("ann", "3 CREDIT drums 1/1000000001") == ["3 {usage}"]
    expect send("ann", "4 CREDIT drums 1000000000")
      == ["4 ERR limit that's too much credit for one call"]
    expect send("ann", "5 CREDIT drums 2/2000000000") == ["5 OK 1/1000000000"]
  })
}

test "a new voice joins the others at their next bar, unless its player chooses" with scenarios {
  with_server(() => {
    expect send("ann", "1 OPEN drums 8\n2 CREDIT drums 1/2") == ["1 OK 8", "2 OK 17/2"]
    expect send("bo", "1 OPEN bass") == ["1 OK 9"]
    expect send("bo", "2 OPEN keys 0") == ["2 OK 0"]
  })
}

// The drums stand in the middle of bar 127, so the default bar is 128.
fn with_drums_under_way(scenario: fn()) {
  with_server(() => {
    expect send("ann", "1 OPEN drums\n2 CREDIT drums 255/2") == ["1 OK 0", "2 OK 255/2"]
    scenario()
  })
}

const too_far = "ERR limit the latest bar that a voice can open at is"

test "a mistyped bar is refused, and holds nobody up" with scenarios {
  with_drums_under_way(() => {
    expect send("bo", "1 OPEN keys 1280") == ["1 {too_far} 192"]
    expect send("bo", "2 CREDIT keys 1") == ["2 ERR not-open keys has no player"]
    expect send("bo", "3 OPEN bass") == ["3 OK 128"]
    expect send("bo", "4 SET drums = bd; bass = c2") == ["4 WAIT 128"]
  })
}

test "a voice can open up to 64 bars past the default bar, which credit can move further"
    with scenarios {
  with_drums_under_way(() => {
    expect send("bo", "1 OPEN keys 193") == ["1 {too_far} 192"]
    expect send("bo", "2 OPEN keys 192") == ["2 OK 192"]
    expect send("bo", "3 OPEN pad 3") == ["3 OK 3"]
    expect send("bo", "4 OPEN lead 257") == ["4 {too_far} 256"]
    expect send("bo", "5 OPEN lead 256") == ["5 OK 256"]
    expect send("bo", "6 CREDIT lead 1024\n7 OPEN bass 1344") == ["6 OK 1280", "7 OK 1344"]
  })
}

test "an OPEN that's too far ahead is refused for any other fault first" with scenarios {
  with_drums_under_way(() => {
    expect send("bo", "1 OPEN drums 1280") == ["1 ERR already-open drums has a player"]
    expect send("bo", "2 OPEN keys 1000000001") == ["2 ERR syntax expected OPEN voice [bar]"]
    _ = send("bo", List.filled_by(256, v => "3 OPEN v{v}").join("\n"))
    expect send("bo", "4 OPEN keys 1280") == ["4 ERR limit too many voices are open"]
  })
}

test "with no voice open, any bar is accepted" with scenarios {
  with_server(() => {
    expect send("ann", "1 OPEN drums 5000") == ["1 OK 5000"]
    expect send("ann", "2 OPEN bass 5065") == ["2 {too_far} 5064"]
    expect send("ann", "3 CLOSE drums") == ["3 OK"]
    expect send("ann", "4 OPEN bass 999999999") == ["4 OK 999999999"]
    expect send("ann", "5 OPEN keys 1000000000") == ["5 OK 1000000000"]
  })
}

test "of the voices that are opened at once, each is measured from those before it" with scenarios {
  with_drums_under_way(() => {
    replies = simulate(only: [], () => {
      tasks.map([192, 256], bar => send("player-{bar}", "1 OPEN v{bar} {bar}"))
    })

    expect replies[0] == ["1 OK 192"]
    lines = replies[1] + send("ann", "3 OPEN bass")
    expect lines == ["1 OK 256", "3 OK 256"] or lines == ["1 {too_far} 192", "3 OK 192"]
  })
}

test "a bar that's sent in several batches has each of its notes once, in order" with scenarios {
  beats = each(1000, 3000, 4999)
  with_server(() => {
    _ = send("ann", "1 OPEN drums\n2 SET drums = <a b c>*{beats}")
    lines = send("ann", "3 CREDIT drums 1/3\n3 CREDIT drums 5/3")
    expect sounds_in(lines) == List<Text>.filled_by(2 * beats, i => ["a", "b", "c"][i % 3])
  })
}
