# Reviews

## 2027-01-08, after "Let me listen without sending first" (0fb70f4)

One small bug. I saw no overlap, late start, lost reservation or panic.

### Bug
**A request to listen in the first instant of a slot can take that slot too.** It's rare, and only delays a turn.
- Input: `serve --slot 2s`, with its folder on a tmpfs. A beacon of 0.2 s at 5 W has been given slot 0. As soon as slot 0 has begun, another program writes `{"request":"listen","name":"contact","count":1}`, as one that works by the slots might.
- Right answer: the beacon starts in slot 0, and slot 1 is reserved. The ticket and README.md reserve `count` slots from the next one on, and the beacon would be over by then.
- What it did: the listener was told `listening` until the start of slot 2, which is right, but the beacon was postponed as `listening` from slot 0, which nobody had reserved. So a count of 1 kept two slots quiet.
- How often: 2 of 240 tries on a tmpfs, with slots of 2 s to 2.625 s, and none of 240 on a disk.

### For the owner to decide
I saw each of these. README.md or NOTES.md gives all but the last two.
1. **A reservation that ran out long ago comes back after a reboot,** less the new uptime. A clean exit doesn't clear it from state.json. With a count of 1,000, that's about four hours with no beacon. You allowed this for waits before there was `listen`. I stood in for the reboot with a state.json from a longer uptime.
2. **A mistaken count can't be taken back.** After `--count 1000`, a count of 1 only changes the name, so explanations then blame the wrong program. A restart doesn't help, and removing state.json forgets the heat too.
3. **A contact with a hold can't listen to a reply that runs on.** After a turn in slot 0 with `--listen 1 --hold`, its request to listen in slot 1 is refused for its own hold. If it then stays quiet to hear the reply, a waiting beacon is sent in slot 2, on top of it.
4. **A turn that ends late can use up a listener's slots, and the listener isn't told.** With 2 s slots and a stop that took 4 s, slot 1 was granted during the turn, and the transmitter wasn't stopped until slot 2.
5. **A crash counts a turn that a listener has displaced as sent.** A turn of 100 W with `--listen 50` lost its slot to a request for 2 slots, 300 ms before it began. After SIGKILL just then, `status` showed 6,000 J and 50 slots of listening under that turn's name, though nothing had been sent.
6. **A client that doesn't read while it waits loses its turn.** Behind a long reservation, its socket was full after 278 events, which is about 70 minutes of 15 s slots. The daemon's write then timed out, and it logged the turn as withdrawn and hung up with no last event.
7. **Setting the clock forward by 10 ms during a reservation keeps one more slot quiet.** I saw this on the simulated machine.

### What else I tried
On the built program, with nothing wrong:
- The ticket's eight cases, with a limit on file size for the full disk, and about 30 odd or malformed requests.
- Listening during a turn, before and during a hold, and in the last 500 ms of a slot.
- Ten random runs of 80 s, with four senders, holds and a listener, checked for overlaps and for slots that weren't explained.
- 150 kills amid requests to listen, 600 listeners at once, 12,000 in a row, and 60 daemons on a busy machine.
- 19 signals during a turn that followed a request to listen.
- A state.json that was empty, cut short, removed or replaced by a folder, and a folder reached through a link.
- A turn of 330 s, slots of 2 minutes, and commands that flood their output.

### What's called proved
In a copy, all 174 claims were still proved with all of these slips. README.md now calls those jobs only tested.
- `Radio.wait_for_end` reports exit code 0, however the command ended.
- `reserve` refuses every count above 1, and counts the slots from an hour ago.
- `Keeper.with_listening` puts `listening_until` an hour too late.
- `Keeper.plan_by_age` gives every third slot to nobody, without asking the planner.
