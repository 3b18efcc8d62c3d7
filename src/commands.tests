import sim
import ./notation

fn parts_for(voices: [Name], source: Str) -> List<Part> {
  voices.map(voice => Part { voice, pattern: Frozen.of(notation.parse(source)) })
}

test "an edit that would replace too much at once changes nothing, and works a few voices at a time"
    with Stage = ensemble.new() {
  sim.allow_panics(1)
  client = shared_state.change(Stage, (stage, _) => stage.join())
  voices = List.filled_by(256, v => Name("v{v}"))
  for voice in voices {
    _ = shared_state.change(Stage, (stage, _) => stage.open(client, voice, 0))
    _ = switch_voices(client, "old", :earliest, parts_for([voice], "a"))
  }

  memory = 64 << 10
  expect switch_voices(
    client,
    "new",
    :earliest,
    parts_for(voices, "b"),
    memory,
  ) fails :replaces_too_much
  expect not shared_state.read(Stage, stage => stage.has_finished_call(client))
  for voice in voices {
    expect shared_state
        .read(Stage, stage => stage.show(voice)).queued
        .map(each => each.source.value)
      == ["a"]
  }

  for some_voices in voices.chunks(4) {
    expect switch_voices(client, "new", :earliest, parts_for(some_voices, "b"), memory) == 0
  }
}
