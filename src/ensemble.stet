// The state that all connections share. A change runs on a draft, so if it fails or panics, the
// state stays as it was and the other connections carry on.
import shared_state { SharedState, Table, Visitor }
import ./fraction { Bar, Fraction }
import ./name { Name }
import ./refusal { Refusal }
import ./voice { Stretch, Voice }

pub const max_voices = 4096
pub const max_voices_per_player = 256
pub const max_bars_per_grant = 1024

pub type ClientId = Int

// An open voice, and the client that opened it.
data Stream { player: ClientId, voice: Voice }

pub shared port Stage = SharedState<Ensemble>

pub type Ensemble { streams: Table<Name, Stream> = Table(), last_client: ClientId = 0 }

fn Ensemble.visit_tables(edit self, edit visitor: Visitor) { @streams.visit(edit visitor) }

pub fn new() -> SharedState<Ensemble> { shared_state.new(Ensemble {}, Ensemble.visit_tables) }

// ## Clients

pub fn Ensemble.join(edit self) -> ClientId {
  @last_client += 1
  @last_client
}

pub fn Ensemble.leave(edit self, client: ClientId) {
  @streams.retain((_, stream) => stream.player != client)
}

// ## Streams

// Returns the bar that the stream starts at. Unless the player chooses one, the voice joins the
// others, at the first bar that none of them has begun.
pub fn Ensemble.open(edit self, player: ClientId, name: Name, first_bar: Bar?) -> Bar {
  if @streams.has(name) { fail Refusal.already_open(name) }
  own_voices = @streams.count((_, stream) => stream.player == player)
  if @streams.size() >= max_voices or own_voices >= max_voices_per_player {
    fail Refusal.too_many_voices
  }

  bar = first_bar else @next_bar_of(@streams.keys())
  @streams.put(name, Stream { player, voice: Voice(bar) })
  bar
}

pub fn Ensemble.close(edit self, player: ClientId, name: Name) {
  @check_player(player, name)
  @streams.remove(name)
}

// Returns the time at which the voice's credit now runs out.
pub fn Ensemble.grant(edit self, player: ClientId, name: Name, credit: Fraction) -> Fraction {
  @check_player(player, name)
  if fraction.bars(max_bars_per_grant).is_before(credit) { fail Refusal.too_much_credit }

  edit voice = @streams.at_to_edit(name).voice
  voice.grant(credit)
  voice.granted
}

// Returns the next stretch that the voice has credit for, which counts as sent from now on.
pub fn Ensemble.advance(edit self, player: ClientId, name: Name) -> Stretch? {
  @check_player(player, name)
  @streams.at_to_edit(name).voice.advance()
}

fn Ensemble.check_player(self, client: ClientId, name: Name) {
  stream = @streams.get(name) else fail Refusal.not_open(name)
  if stream.player != client { fail Refusal.not_yours(name) }
}

// Returns the first bar that none of these open voices has begun.
fn Ensemble.next_bar_of(self, names: [Name]) -> Bar {
  names.map(name => @streams.at(name).voice.next_bar()).max() else 0
}
