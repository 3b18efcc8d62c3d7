# Notes

## Rules that must always hold
1. Note times are exact, and I get the same notes however I divide my credit: none is lost, doubled or moved.
2. My player is never sent a note that starts beyond the credit that it has granted.
3. An edit never alters notes that were already sent, nor the rest of a bar that has begun. A SET starts at the next bar that hasn't been sent.
4. Voices that I switch in one call switch at the same bar.
5. If my edit has a mistake anywhere in it, every voice carries on as it was.
6. My edit's call finishes once, and says that it worked only when the change has taken effect.
7. Only the player that opened a voice can move it on or close it, and a slow player holds up nobody else's stream.
8. While a voice is open, no OPEN moves the default bar on by more than 64. That's the first bar that no open voice has begun.
9. However full the server is, I can close any of my voices, and silence any open voice from its next bar until its next cue. However many and however often, that disconnects nobody, and closes or changes no other voice.
10. The room that a silenced or closed voice's pattern took can be used again, though the gaps that many small patterns leave may not all fit larger ones.
11. My cue starts at exactly the bar that I was told. Only a newer edit for that bar, a CANCEL, a CLEAR of one of its voices or the voice's closing takes it away.
12. A call that was cancelled is never heard in any voice.
13. Unless somebody edits or closes it, or withdraws a call that it waits for, a voice plays just what SHOW said, from the bars that it gave.
14. Once CLEAR has answered `OK`, the voice keeps the pattern that it's playing until somebody edits it again.
15. If my player loses its link, I can open its voices again within 150 seconds, unless it keeps getting blank lines through.

## Other rules that a user would notice
- A number that's too large or too fine to be a time at all, such as `1000000001` or `1/1000000001`, gets `ERR syntax` and not `ERR limit`. A fraction is reduced before it's judged.
- A client that closes its sending side has disconnected. It gets the replies to what it sent, but not the answer to a SET or a CUE that's still waiting.
- Replies may be held back, up to 64 KB, while the same connection's later calls are run. A finished edit's answer also waits while the rest of its caller's overlong line is skipped.
- A CUE is refused for the first of these that applies: its `when`, a pattern, a voice, its bar, a voice's 16 cues, a full memory. So on a full server, a CUE for a voice that isn't open gets `ERR not-open`, where a SET of anything but a lone rest gets `ERR limit`.
- SHOW keeps whatever white space was typed inside a pattern, including tabs, form feeds and carriage returns. Only a line feed ends a line.
- Open voices, lone rests and their answers count toward filling the patterns' share of memory, though they're never refused for it. They don't take the room that a pattern has given up.
- A waiting edit takes about 200 bytes besides its pattern, until its call is answered. So putting many patterns back at once may leave the last few refused until the others have played.
