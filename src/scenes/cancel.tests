// CANCEL.
import server/scenarios { close, wait }
import ../main { receive, send, sounds_in, with_concert }

test "cancelling an edit doesn't bring back those that it replaced" with scenarios {
  with_concert(() => {
    expect send("ann", "1 SET drums = a; bass = a") == ["1 WAIT 6"]
    expect send("ann", "2 CUE 5 bass = b") == ["2 WAIT 5"]
    expect send("ann", "3 CUE 6 drums = c")
      == ["3 WAIT 6", "1 MISSED 6 drums=replaced bass=replaced"]
    expect send("ann", "4 SET drums = d") == ["4 WAIT 6", "3 MISSED 6 drums=replaced"]
    expect send("ann", "5 CANCEL drums 6") == ["5 OK", "4 MISSED 6 drums=cancelled"]
    expect send("player", "6 CREDIT drums 3/2") == ["6 NOTE drums 6 1 bd", "6 OK 7"]
    expect send("player", "7 CREDIT bass 2") == ["7 NOTE bass 5 1 b", "7 NOTE bass 6 1 b", "7 OK 7"]
  })
}

test "anyone can cancel a whole call by one of its voices, and other edits still wait"
    with scenarios {
  with_concert(() => {
    expect send("ann", "1 CUE 8 drums = a; bass = a\n2 CUE 12 bass = b")
      == ["1 WAIT 8", "2 WAIT 12"]
    expect send("bo", "3 CANCEL bass 8") == ["3 OK"]
    expect receive("ann") == ["1 MISSED 8 drums=cancelled bass=cancelled"]
    expect send("ann", "4 cancel drums 8")
      == ["4 ERR not-waiting drums has no edit waiting for bar 8"]
    expect send("ann", "5 CANCEL bass 11")
      == ["5 ERR not-waiting bass has no edit waiting for bar 11"]
    expect send("ann", "6 CANCEL keys 8") == ["6 ERR not-open keys has no player"]
    expect sounds_in(send("player", "7 CREDIT drums 15/2")) == List<Text>.filled(7, "bd")
    expect sounds_in(send("player", "8 CREDIT bass 8")) == List<Text>.filled(7, "c2") + ["b"]
  })
}

pub const already_played = "ERR late one of that call's voices has already played it"

test "a call can't be cancelled once any voice has played it" with scenarios {
  with_concert(() => {
    expect send("ann", "1 CUE 8 drums = a; bass = a") == ["1 WAIT 8"]
    _ = send("player", "0 CREDIT drums 11/4")
    expect send("ann", "3 CANCEL bass 8") == ["3 {already_played}"]
    expect send("ann", "4 CANCEL drums 8")
      == ["4 ERR not-waiting drums has no edit waiting for bar 8"]
    expect send("player", "0 CREDIT bass 4").has("0 NOTE bass 8 1 a")
    expect receive("ann") == ["1 OK 8"]

    expect send("ann", "2 CUE 16 drums = b; bass = b") == ["2 WAIT 16"]
    expect send("player", "0 CLOSE bass") == ["0 OK"]
    expect send("ann", "5 CANCEL drums 16") == ["5 OK", "2 MISSED 16 drums=cancelled bass=closed"]
  })
}

test "that's so even if its caller has left, and the voice that played it has closed"
    with scenarios {
  with_concert(() => {
    expect send("ann", "1 CUE 6 drums = a; bass = a") == ["1 WAIT 6"]
    close("ann")
    wait(1s)
    expect send("player", "2 CREDIT drums 1\n3 CLOSE drums")
      == ["2 NOTE drums 6 1 a", "2 OK 13/2", "3 OK"]
    expect send("bo", "1 CANCEL bass 6") == ["1 {already_played}"]
    expect sounds_in(send("player", "4 CREDIT bass 2")) == ["c2", "a"]
  })
}
