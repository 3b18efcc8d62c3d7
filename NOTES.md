# Notes

## Open questions about the spec
- **When has a change taken effect?** The server has no clock, so it's taken to be when the stream is first sent some of the change's bar. That's ahead of the sound by however much credit the player holds. A call for several voices finishes when the last of them gets there, so a stalled stream keeps it waiting.
- **What if two edits of a voice are waiting at once?** The one that was made later wins, from its own bar on. If that leaves the earlier one no bar to play in, its caller is told that it was replaced. The other voices of that earlier call still switch.
- **Does a voice outlive its stream?** No. "Each voice is a stream", so a voice has to be opened before it's edited, and its pattern goes when it's closed or its player disconnects. Nothing is saved across a restart.
- **May a voice be opened far ahead of the others?** Yes, at any bar. But a voice that's opened with no bar then starts there too, and a call that names it waits for that bar. At bar 1,000,000,000, where time ends, such a call can only be replaced or closed.
- **Who may edit a voice?** The spec has no accounts, so anyone who can connect may.

## Rules that must always hold
1. Note times are exact, and I get the same notes however I divide my credit: none is lost, doubled or moved.
2. My player is never sent a note that starts beyond the credit that it has granted.
3. An edit never alters notes that were already sent, nor the rest of a bar that has begun. It starts at the next bar that hasn't been sent.
4. Voices that I switch in one call switch at the same bar.
5. If my edit has a mistake anywhere in it, every voice carries on as it was.
6. My edit's call finishes once, and says that it worked only when the change has taken effect.
7. Only the player that opened a voice can move it on or close it, and a slow player holds up nobody else's stream.
