# Reviews

## 2027-01-09, at dc52041
Two bugs, both on a full server with very wide calls waiting and nearly every client stalled.

### What was tried
All of this ran against the built server.
- 225,000 random calls from three connections, compared with a model written from README.md. Every note, answer and error code agreed.
- Odd tags, numbers, white space and patterns, the longest line, the deepest and densest patterns, and the last bar.
- Clients that idle, stall in a line, read slowly or close their sending side. A million calls and 20,000 connections on one server of 24M, after which it had as much room as a fresh one.
- Full servers of 18M to 256M. When many players leave one, or one with wide cues does, its cleanup can be stopped for memory, as the last session noticed. Its voices were still closed every time.

### Bugs
Both need this load, which is that of `Band.fill_and_stall` in test/clear.stet. Whether they show varies from run to run.
- One client opens `late` at bar 999990000. Every connection that the steps below don't need is a player with one voice at that bar, whose pattern is a sound of 32 letters `*9999`.
- The 1,640 voices with the shortest names are open at bar 0, shared among the players. `ALL` below stands for `a=~;b=~;…`, which names them all.
- *To fill and stall:* give new voices 4,000 steps each until one is refused. The players open as many more voices as they can, with names of 32 characters. Then each in turn sends a rest to the 1,640 and to the new voices, under a tag of 32 characters, sends `CREDIT` of 1024 for its loud voice 400 times, and stops reading. Last, the first client sends the same rests.

**1. CLOSE of one voice disconnects its player, who loses every voice.**
- Input: `STET_MEMORY=32M`. A player that keeps reading has opened `keep` and the first 20 of the 1,640 voices. The first client sends `CUE n ALL` for bars 1 to 15, and each gets WAIT. Fill and stall. The player sends `x CLOSE a`, and then closes the rest of the 20, one at a time.
- Right answer: `x OK` each time, with `keep` still open. README.md says that CLOSE answers `OK` and forgets that voice, and gives no exception for a full server.
- What happened: a CLOSE, often the first, got no answer and no `BYE`. The connection ended, and all of the player's voices were closed, including `keep`. The log said `task stopped: Memory`.
- Seen in 11 of 16 runs from 26M to 36M, with 15 or 16 cues, and in 5 of 6 at 32M. Not seen at 24M, or from 38M to 64M.

**2. A rest is refused on servers of 40M to 64M, and for fewer than 16 calls.**
- Input: `STET_MEMORY=52M`. A player that keeps reading has opened `solo` at bar 0. A performer sends `CUE 0 solo=~;ALL`. Then for n from 1 to 16: the first client opens `lead` at bar n, the performer sends `SET solo=~;lead=~;ALL`, and the first client sends `CLOSE lead`, `SET ALL` and `CANCEL a 0`. So 17 wide calls wait for `solo` alone. Fill and stall. The player sends `x SET solo = ~`.
- Right answer: `x WAIT 0`. Rule 9, README.md and the ticket only allow a refusal on a server of under 40M, for a rest that replaces 16 very wide calls.
- What happened: `x ERR limit that would replace too many edits at once`, and usually the same on a second try. The edits went on waiting. After `CLEAR solo`, the rest was accepted.
- Seen in 23 of 29 runs from 40M to 56M, and in 1 of 5 at 64M. Without the cue, so with just 16 calls, it was seen at 40M and 48M. It was also seen with 12 calls at 34M, and with 14 at 26M and 28M.

### For the owner to decide
- **A voice can't always be stopped for good.** This bears on the second open question in NOTES.md. With `drums` and `bass` at bar 0, send `CUE 2 drums = sn; bass = c2`, `CUE 4 drums = hh` and `CREDIT bass 5/2`. `CLEAR drums` gets `ERR late` and drops neither cue, though the ticket has it drop every edit. On a full server, README.md's way round that, `CUE 2 drums = ~`, gets `ERR limit`, and `CANCEL drums 2` gets `ERR late`. After `SET drums = ~`, the drums still played `sn` from bar 2 and `hh` from bar 4. To keep that `sn` from being heard, somebody has to free some memory first, or close the voice.
- **CLEAR of one voice can leave another one sounding.** This is the first open question. After `CUE 8 bass = ~; drums = x`, `CLEAR drums` also drops the bass's rest. Only the cue's caller is told, and `OK n` doesn't show it. So the bass doesn't play what SHOW said, though nobody named it, which rule 13 doesn't mention.
- **A player that reads slowly is dropped as if it had stopped.** With 1,024 bars of `hh*512` credited, one that read 500 bytes every second was disconnected after 62 s, and one that read 7,000 wasn't. That's how the server library measures reading, but README.md only warns of a client that "stops reading". It could catch a player that grants far ahead and reads as it plays.
- **Departing players can hold everyone up.** When all the players of 1,640 voices with 15 wide cues left at once, another client waited 1 to 2 s for an answer.

## 2027-01-09, at 04c45b2
Two more bugs. Neither needs wide calls or stalled clients. The code hasn't changed since the review above, whose bugs weren't tried again.

### What was tried
All of this ran against the built server, and only what's listed further down went wrong.
- Six players and eight performers acting at once, for some 315,000 SETs and CUEs among CANCELs and CLEARs, with lines cut across packets. Each call that got WAIT finished once, and each stream had just the edits that were reported as playing.
- Every connection sending the largest or widest edits at once, and reading its answers, on servers of 16M to 256M. Nobody was dropped, and no rest was refused.
- Servers of 2G and of the default size, with 131,000 calls waiting. Low limits on open files. The deepest patterns on every connection of a small server.
- A player beside a client that floods the server. It never waited more than 12 ms.
- Half a line behind a credit that takes 100 s to read, long silences after each kind of line, tags such as `GET`, and a restart with a cue waiting.
- Players that drop off the network, and how much room comes back when some of a full server's voices are silenced.

### Bugs
**1. A player that drops off the network keeps its voices for nearly 16 minutes.**
- Input: a player sends `1 OPEN drums`, `2 SET drums = bd sn` and `3 CREDIT drums 1`, and reads the replies. It sends `7 CREDIT drums 1/4`, and its link is lost before the reply arrives, as when a laptop loses its Wi-Fi. To stand in for that, give the client's socket a filter that drops every packet (`SO_ATTACH_FILTER`, with the one instruction `ret 0`) just before that line. A second connection then sends `6 OPEN drums` once a second.
- Right answer: `6 OK` after about a minute. README.md says that a client is dropped if it stops reading for a minute, and that disconnecting closes its voices.
- What happened: `6 ERR already-open drums has a player` for 939 s and 943 s, in two runs. CLOSE and CREDIT got `ERR not-yours`. So a player that comes back can't have its own voices for that long, short of a restart, which loses everybody's patterns.
- It also took 943 s when the lost player had sent nothing more, and was only owed a SET's `OK`. When it was owed nothing, it took 194 s.

**2. Silencing voices on a full server may not free their room.**
- Input: `STET_MEMORY=256M`. For k from 0, a player sends `OPEN vk 0`, a performer sets `vk` to `bd bd …` with 400 steps, and the player sends `CREDIT vk 1`. A new player takes over after each 256 voices. Stop when a SET is refused, at about 2,250. For the 150 voices `v0`, `v2`, … `v298`, send `SET vk = ~` and then `CREDIT vk 1`. SHOW now says `PLAYING v0 ~`. Send `SET v0 = bd` every 5 or 10 s.
- Right answer: `WAIT 2`. README.md says that once a voice is playing its rest, the room that its old pattern took is free. Here 60,000 steps were freed, and one is asked for. The rests went one at a time, so NOTES.md's exception for thousands at once doesn't apply.
- What happened: `ERR limit the server has no room for more patterns` every time, for the 60 to 80 s that it was tried, in 15 of 15 runs. It was the same in 5 of 5 with CLOSE in place of the rests.
- Timing matters. With tries at most 2 s apart from the start, the first was refused and a later one accepted, in 5 of 5. With the voices all opened before the filling, a SET got in by the second try in 8 of 9 runs, however slowly the server had been filled. But in 7 of those 8, at most 5 of the 150 old patterns could then be put back. Silencing `v0` to `v149` made room at once.

### For the owner to decide
- **A slip in the notation can play as a sound.** Steps need no space between them, and a sound may begin with `:` or `.`. So `SET drums = [bd sn]:3`, which could well be meant as `bd:3 sn:3`, gets WAIT. It squeezes `bd sn` into half the bar, and plays a sound called `:3` in the other half. `bd(3,8):2` and `bd:<1 2>` go the same way, while `bd*2:3` is refused. README.md's rule for sounds allows this, but SPEC.md has a mistake leave the previous pattern playing.
- **README.md's 8,192 bytes for a line only holds for requests.** The `MISSED` of a call for 1,640 voices is over 21,000 bytes, which would catch a client that was built to that table.
- **The 10,000 steps count the longest choice of every `< >`, even if they never meet.** `<a*5000 ~> <~ b*5000>` is refused with "a bar can have 10000 steps at most", though each of its bars has 5,005.
