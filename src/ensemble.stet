// The state that all connections share. A change runs on a draft, so if it fails or panics, the
// state stays as it was and the other connections carry on.
import shared_state { SharedState, Table, Visitor }
import ./name { Name }
import ./refusal { Refusal }

pub const max_voices = 4096
pub const max_voices_per_player = 256

pub type ClientId = Int

data Voice { player: ClientId }

pub shared port Stage = SharedState<Ensemble>

pub type Ensemble { voices: Table<Name, Voice> = Table(), last_client: ClientId = 0 }

fn Ensemble.visit_tables(edit self, edit visitor: Visitor) { @voices.visit(edit visitor) }

pub fn new() -> SharedState<Ensemble> { shared_state.new(Ensemble {}, Ensemble.visit_tables) }

// ## Clients

pub fn Ensemble.join(edit self) -> ClientId {
  @last_client += 1
  @last_client
}

pub fn Ensemble.leave(edit self, client: ClientId) {
  @voices.retain((_, voice) => voice.player != client)
}

// ## Streams

pub fn Ensemble.open(edit self, player: ClientId, name: Name) {
  if @voices.has(name) { fail Refusal.already_open(name) }
  own_voices = @voices.count((_, voice) => voice.player == player)
  if @voices.size() >= max_voices or own_voices >= max_voices_per_player {
    fail Refusal.too_many_voices
  }

  @voices.put(name, Voice { player })
}

pub fn Ensemble.close(edit self, player: ClientId, name: Name) {
  @check_player(player, name)
  @voices.remove(name)
}

fn Ensemble.check_player(self, client: ClientId, name: Name) {
  voice = @voices.get(name) else fail Refusal.not_open(name)
  if voice.player != client { fail Refusal.not_yours(name) }
}
