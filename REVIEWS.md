# Reviews

## 2027-01-08, after "Let me listen without sending first" (0fb70f4)

One small bug. I saw no overlap, late start, lost reservation or panic.

### Bug
**A request to listen in the first instant of a slot can take that slot too.** It's rare, and only delays a turn.
- Input: `serve --slot 2s`, with its folder on a tmpfs. A beacon of 0.2 s at 5 W has been given slot 0. As soon as slot 0 has begun, another program writes `{"request":"listen","name":"contact","count":1}`, as one that works by the slots might.
- Right answer: the beacon starts in slot 0, and slot 1 is reserved. The ticket and README.md reserve `count` slots from the next one on, and the beacon would be over by then.
- What it did: the listener was told `listening` until the start of slot 2, which is right, but the beacon was postponed as `listening` from slot 0, which nobody had reserved. So a count of 1 kept two slots quiet.
- How often: 2 of 240 tries on a tmpfs, with slots of 2 s to 2.625 s, and none of 240 on a disk.

### For the owner to decide
I saw each of these. README.md or NOTES.md gives all but the last two.
1. **A reservation that ran out long ago comes back after a reboot,** less the new uptime. A clean exit doesn't clear it from state.json. With a count of 1,000, that's about four hours with no beacon. You allowed this for waits before there was `listen`. I stood in for the reboot with a state.json from a longer uptime.
2. **A mistaken count can't be taken back.** After `--count 1000`, a count of 1 only changes the name, so explanations then blame the wrong program. A restart doesn't help, and removing state.json forgets the heat too.
3. **A contact with a hold can't listen to a reply that runs on.** After a turn in slot 0 with `--listen 1 --hold`, its request to listen in slot 1 is refused for its own hold. If it then stays quiet to hear the reply, a waiting beacon is sent in slot 2, on top of it.
4. **A turn that ends late can use up a listener's slots, and the listener isn't told.** With 2 s slots and a stop that took 4 s, slot 1 was granted during the turn, and the transmitter wasn't stopped until slot 2.
5. **A crash counts a turn that a listener has displaced as sent.** A turn of 100 W with `--listen 50` lost its slot to a request for 2 slots, 300 ms before it began. After SIGKILL just then, `status` showed 6,000 J and 50 slots of listening under that turn's name, though nothing had been sent.
6. **A client that doesn't read while it waits loses its turn.** Behind a long reservation, its socket was full after 278 events, which is about 70 minutes of 15 s slots. The daemon's write then timed out, and it logged the turn as withdrawn and hung up with no last event.
7. **Setting the clock forward by 10 ms during a reservation keeps one more slot quiet.** I saw this on the simulated machine.

### What else I tried
On the built program, with nothing wrong:
- The ticket's eight cases, with a limit on file size for the full disk, and about 30 odd or malformed requests.
- Listening during a turn, before and during a hold, and in the last 500 ms of a slot.
- Ten random runs of 80 s, with four senders, holds and a listener, checked for overlaps and for slots that weren't explained.
- 150 kills amid requests to listen, 600 listeners at once, 12,000 in a row, and 60 daemons on a busy machine.
- 19 signals during a turn that followed a request to listen.
- A state.json that was empty, cut short, removed or replaced by a folder, and a folder reached through a link.
- A turn of 330 s, slots of 2 minutes, and commands that flood their output.

### What's called proved
In a copy, all 174 claims were still proved with all of these slips. README.md now calls those jobs only tested.
- `Radio.wait_for_end` reports exit code 0, however the command ended.
- `reserve` refuses every count above 1, and counts the slots from an hour ago.
- `Keeper.with_listening` puts `listening_until` an hour too late.
- `Keeper.plan_by_age` gives every third slot to nobody, without asking the planner.

## 2027-01-08, a second review of the same code (b8e661a)

I looked at the locks, the stop command, pauses and the requests for turns. Five bugs: the first three are rare, and the last two are only wrong words. Options have their defaults unless I give them.

### Bugs
1. **If the folder is removed under a running daemon and another is started, both transmit at once.**
   - Input: `-d st serve --slot 3s`. Early in slot 0, ask to listen for 1 slot, and then for a beacon of 2 s at 5 W. Run `rm -r st`, as one might to start afresh, and give the same `serve` command again. Early in slot 1, ask for a contact of 2 s at 5 W.
   - Right answer: at most one of them starts in slot 2. SPEC.md and rule 1 of NOTES.md rule out an overlap, and no document warns against removing the folder.
   - What it did: both transmit commands ran for the same 2 s of slot 2, in 2 tries of 2. Both clients were told `finished`, and neither log had a warning.
   - Also: with only daemon.lock removed, a second daemon sent a stop at the start of the first one's 5 s turn, which was still told `finished`.
2. **A stop that was under way at a crash can cut off the next daemon's turn, which is still reported as sent.**
   - Input: `--slot 1s`, and a shell script for `--stop` that runs a helper in the foreground, as it would run `rigctl`. Once, after a turn, the helper takes 3 s to unkey. SIGKILL the daemon 0.3 s into that stop, start it again at once, and `send` a turn of 5 s.
   - Right answer: that turn isn't unkeyed, or else it fails. The stop keeps to the foreground and to its 5 s, and README.md says that `send` exits with 1 if a turn wasn't sent in full.
   - What it did: the old stop unkeyed the transmitter 2.1 s into the turn. `send` printed `finished` and exited with 0, in 3 tries of 3.
3. **A brief pause of the daemon can move a held slot two slots later, though nobody set the clock.**
   - Input: `--slot 1s --tolerance 500ms`, under `nice -n 10` on a busy machine. A turn of 0.1 s at 5 W has `"listen":241,"hold":true`, and its follow-up is asked for as soon as it finishes.
   - Right answer: the follow-up starts in the `held_slot` that it was told, as rule 11 says. It was waiting, the transmitter was cold, and the slot wasn't missed.
   - What it did: `held_slot` and `listening_until` were both 06:42:39. The follow-up was postponed as `listening` from :39 and as `held` from :40, and started at :41.
   - How often: 1 of 200 such holds, and none of 100 without `nice`.
   - To see it sooner: listen for 61 slots, and for 56 s repeat SIGSTOP, a wait of 20 ms, SIGCONT and a random wait of up to 100 µs. That moved 6 of 18 holds. It also kept one slot too many quiet after 5 of 18 requests to listen.
4. **A postponement for heat can say that sending would cool the transmitter.**
   - Input: send 12 s at 200 W, restart with `--heat-limit 1000`, and ask for 12 s at 50 W.
   - Right answer: that turn adds 325 J, with its allowance. Even with the cap at twice the limit, the heat can't fall.
   - What it did: it rightly postponed the turn, but said "the heat would go from 2028 J to 2000 J, and the limit is 1000 J".
5. **A request with no newline is refused with advice that a client can't follow.**
   - Input: write `{"request":"status"}` with no newline, and close the socket for writing.
   - Right answer: the status, or a refusal that asks for a newline.
   - What it did: the refusal ended "if that's expected, pass allow_unfinished_line: true". There's no such field or option, and a request with it is refused.

### For the owner to decide
I saw each of these. README.md or NOTES.md allows them all.
1. **After a long crash, the heat is far less than the model would give.** A turn of 100 W had no stop for 300 s, which comes to 22,500 J. `status` showed the cap of 6,000 J, so the wait to get under the limit is 2 minutes and not 13.
2. **A stop that has timed out can also cut off a later turn, which is told `finished`.** I saw it with a stop script that ran a helper of 9 s under `timeout 20`. That looks like foreground work, but `timeout` leaves the process group, so the helper isn't killed.
3. **A transmit script that plays its message in the background sends none of it,** yet `send` exits with 0.
4. **A turn that fills its slot costs a contact two more slots.** After 15 s in slot 0 with `--listen 1 --hold`, slot 2 is the one reserved and slot 4 is held. After 12.64 s, they're slots 1 and 2.
5. **A client that closes its socket for writing after its request loses its turn, and may get no event at all.** A pipe into `nc -N` or `socat` closes it that way.
6. **With `-d .` and the stop command in that folder, no stop is ever sent.** The daemon stays up, and logs the refusal every second.

### What else I tried
On the built program, with nothing else wrong:
- 25 odd messages, about 45 odd or malformed turns by the command and by the socket, and 11 ways to name the folder and the commands.
- 24 random runs of 4 minutes, with a low heat limit, holds, hangups, slow stops, transmit commands that fail or hang, and about 300 restarts, over half by SIGKILL. I checked their 1,400 turns for overlaps, late starts, parity, listening and heat, by what the commands logged.
- A contact of nine turns of 12.64 s at 100 W, which met both the heat limit and the hold limit.
- A full queue of the largest requests, 260 silent connections, and running out of descriptors during a turn.
- Removing the stop command during a turn, replacing the daemon's own file, and SIGTERM with a stop that failed slowly twice.
- Starting under `nohup`, with SIGCHLD ignored, with signals blocked, and with the standard streams closed.
- The longest turn, of an hour, with a `send` waiting behind it. The daemon's memory peaked under 4 MB.
