// The helpers for the tests in scenes/. Those run the real main on a simulated network and clock,
// so a wait takes no time and a race can be repeated.
import server/scenarios { write_bytes }

pub fn with_server(scenario: fn()) {
  scenarios.run(main, settings: ["--listen", "127.0.0.1:8090"], scenario)
}

pub fn lines_of(bytes: [u8]) -> List<Text> { bytes.utf8_lossy().lines().map(line => copy line) }

// Sends a line on the named connection, which stays open, and returns the lines that arrive within
// a second.
pub fn send(connection: Str, line: Str) -> List<Text> {
  lines_of(write_bytes(connection, "{line}\n", 1s).bytes())
}

pub fn receive(connection: Str) -> List<Text> { lines_of(write_bytes(connection, "", 1s).bytes()) }

// Returns the sounds in a reply's NOTE lines.
pub fn sounds_in(lines: [Text]) -> List<Text> {
  lines.filter_map(line => match line.words().list() {
    [_, "NOTE", _, _, _, sound] => copy sound
    else => none
  })
}

// The drums play `bd` and stand at 11/2, and the bass plays `c2` and stands at 5. So the earliest
// bar is 6 for the drums, and 5 for the bass alone.
pub fn with_concert(scenario: fn()) {
  with_server(() => {
    expect send("player", "0 OPEN drums 0\n0 OPEN bass 0") == ["0 OK 0", "0 OK 0"]
    expect send("ann", "0 SET drums = bd; bass = c2") == ["0 WAIT 0"]
    _ = send("player", "0 CREDIT drums 11/2\n0 CREDIT bass 5")
    expect receive("ann") == ["0 OK 0"]
    scenario()
  })
}
