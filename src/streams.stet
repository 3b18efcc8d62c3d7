// The open voices, and the count of what their patterns take. Only this module can change a voice,
// so no other can leave the count behind.
import shared_state { Table, Visitor }
import ./calls { ClientId }
import ./fraction { Fraction }
import ./name { Name }
import ./voice { Stretch, Voice }

// An open voice, and the client that opened it.
pub data Stream { player: ClientId, voice: Voice }

pub type Streams {
  pub readonly by_name: Table<Name, Stream> = Table(),
  pub readonly memory: Int = 0,  // The total of the voices' `memory`.
}

pub fn Streams.new() -> Streams { Streams {} }

pub fn Streams.visit(edit self, edit visitor: Visitor) { @by_name.visit(edit visitor) }

pub fn Streams.get(self, name: Name) -> read Stream? { @by_name.get(name) }

pub fn Streams.has(self, name: Name) -> Bool { @by_name.has(name) }

// No voice but this one has been opened, closed or changed.
pub spec fn Streams.keeps_others(self, was: Streams, name: Name) -> Bool {
  every other: Name {
    if other != name { identical(@get(other), was.get(other)) }
  }
}

pub fn Streams.add(edit self, name: Name, take stream: Stream) {
  proved require not @has(name)

  @memory += stream.voice.memory()
  @by_name.put(name, stream)
}

pub fn Streams.remove(edit self, name: Name) {
  claim not @has(name) and @keeps_others(old self, name)

  @memory -= @by_name.at(name).voice.memory()
  @by_name.remove(name)
}

// Makes any change to an open voice, and counts its patterns again. A change that fails has to
// leave them as they were.
pub inline fn Streams.edit_voice<R, E>(
  edit self,
  name: Name,
  change: fn(edit Voice) -> R fails E,
) -> R {
  edit voice = @by_name.at_to_edit(name).voice
  held = voice.memory()
  answer = change(edit voice)
  @memory += voice.memory() - held
  answer
}

// ## Playing
// These two run for every credit and every bar, so they don't go through the waiting edits.

// Returns the time at which the voice's credit now runs out.
pub fn Streams.grant(edit self, name: Name, credit: Fraction) -> Fraction {
  edit voice = @by_name.at_to_edit(name).voice
  voice.grant(credit)
  voice.granted
}

// An edit's pattern was counted while it waited, so all that changes is that the old one goes.
pub fn Streams.advance(edit self, name: Name) -> Stretch? {
  edit voice = @by_name.at_to_edit(name).voice
  outgoing = voice.playing.memory
  stretch = try voice.advance()
  if stretch.started is not none { @memory -= outgoing }
  stretch
}
