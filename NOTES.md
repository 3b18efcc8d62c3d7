# Notes

## Open questions about the spec
- **When has a change taken effect?** The server has no clock, so it's taken to be when the stream is first sent some of the change's bar. That's ahead of the sound by however much credit the player holds. A call for several voices finishes when the last of them gets there, so a stalled stream keeps it waiting.
- **What if two edits of a voice are waiting at once?** The one that was made later wins, from its own bar on. If that leaves the earlier one no bar to play in, its caller is told that it was replaced. The other voices of that earlier call still switch.
- **Does a voice outlive its stream?** No. "Each voice is a stream", so a voice has to be opened before it's edited, and its pattern goes when it's closed or its player disconnects. Nothing is saved across a restart.
- **May a voice be opened far ahead of the others?** Yes, at any bar. But a voice that's opened with no bar then starts there too, and a call that names it waits for that bar. So one mistyped `OPEN` can spoil every later one until that voice is closed. At bar 1,000,000,000, where time ends, the new voices can't be given credit, and such a call can only be replaced or closed. The alternative is to refuse a bar that's too far past the other voices, which needs a figure for too far.
- **May a full server refuse even a rest?** Yes. Every SET is refused while the patterns' memory is full, so a performer can't silence a voice until some player closes one. The alternative is to let very short patterns through.
- **Who may edit a voice?** The spec has no accounts, so anyone who can connect may.

## Rules that must always hold
1. Note times are exact, and I get the same notes however I divide my credit: none is lost, doubled or moved.
2. My player is never sent a note that starts beyond the credit that it has granted.
3. An edit never alters notes that were already sent, nor the rest of a bar that has begun. It starts at the next bar that hasn't been sent.
4. Voices that I switch in one call switch at the same bar.
5. If my edit has a mistake anywhere in it, every voice carries on as it was.
6. My edit's call finishes once, and says that it worked only when the change has taken effect.
7. Only the player that opened a voice can move it on or close it, and a slow player holds up nobody else's stream.

## Other rules that a user would notice
- A number that's too large or too fine to be a time at all, such as `1000000001` or `1/1000000001`, gets `ERR syntax` and not `ERR limit`.
- A client that closes its sending side has disconnected. It gets the replies to what it sent, but not the answer to a SET that's still waiting.
- Replies may be held back, up to 64 KB, while the same connection's later calls are run. A finished SET's answer also waits while the rest of its caller's overlong line is skipped.
