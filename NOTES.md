# Notes

There are no open questions about the spec.

## Rules that must always hold

### Turns
- Two of my programs are never on the air at once.
- A turn starts at the beginning of a slot of the kind that it asked for. It's never started late.
- Whenever my turn is passed over, even for a hold, I'm told why.
- Whenever a turn finishes late, its client is told by how much.

### Heat
- A turn that would take my transmitter over its heat limit waits, even if a slot is held for it. So if the transmitter is stopped within the allowance that I gave, no turn takes it over that limit.

### Listening
- Nothing is sent in a slot that was reserved for hearing replies, even for a hold.
- Asking to listen never runs my transmit command, and adds no heat.
- Once I've been told `listening`, my reservation outlasts a restart or a crash.

### Holds
- While my hold lasts, nothing is sent before its slot, and my follow-up is given that slot if it's waiting and the heat allows.
- While my turn is the oldest one waiting, no more than `--hold-limit` holds begin.
- Unless the clock is really set, my held slot doesn't move. A pause of the daemon moves neither it nor the end of a reservation, though a slot that begins during one may be missed.

### Stopping
- After a crash, my transmitter is told to stop before anything else happens.
- None of SIGUSR1, SIGUSR2, SIGALRM, SIGVTALRM, SIGPROF, SIGXCPU, SIGIO, SIGPWR and the real-time signals ends a running daemon without a stop being sent.
- A stop command that's still at work, from an earlier try or before a crash, never cuts off my turn.
- Once my daemon has lost its folder, it starts no turn.

## Other rules

### Requests
- At most 200 turns can wait. Each can have up to an hour, 5,000 W, 1,000 listening slots and a message of 4,096 bytes. A request has to arrive within 10 s.

### Slots and the queue
- A hold is the only priority. Otherwise the oldest turn that can use a slot gets it, but a later turn may not delay the oldest, by its planned airtime, its heat or its listening. If one goes ahead and then ends late, no other goes ahead of the oldest until the turns that it passed have been sent.
- A turn may be longer than a slot. Even or odd refers to the slot that it starts in.
- A turn that's asked for after the coming slot was given out is postponed as `missed`, even during a hold. All turns wait for the next slot if the transmitter hasn't been stopped by the time that one is given out.
- A turn whose slot was missed is postponed as `missed`, even during a hold. It keeps its place and waits for another, so a program whose message has gone stale hangs up.
- If several slots in a row are missed, a waiting turn is told once, about the last. One that had been booked is told about its own slot too.

### Heat
- A turn is planned as its length plus `--stop-allowance`, in waiting for heat, in being refused and in going ahead of the oldest. Its heat is then counted from the start of its slot until the stop really succeeds, and the transmitter is free from then.
- A turn that would overheat even a cold transmitter is refused at once.
- The cap on the heat, at twice the limit, also applies while stops keep failing. But a postponement gives the heat that the turn and its allowance would reach with no cap.

### Listening
- A turn's listening takes the whole slots that follow its stop, even if the turn failed or was cut off. It keeps the same program's next turn out too.
- If a turn that listens ends after a request to listen, the reservation that ends later stands, with its name. A request with a smaller count changes the name, and its `listening_until` gives the later end.
- A request to listen counts its slots from when it arrives, and takes effect once it's in state.json. If a turn is started in one of them meanwhile, or a hold begins on one, it's refused. A refused request is taken out of the file again, but a restart may bring it back if the disk fails or the daemon crashes just then.
- A request to listen takes the next slot even if that has been given out, but is refused if it was given to a follow-up. The turn that had it is postponed when the slot begins. Until then, `status` shows it as sending.
- A request to listen never cuts off a turn, and is refused if the turn's length and allowance have already run out.

### Holds
- Asking for a hold doesn't keep a turn from going ahead of the oldest, though the hold may then delay the oldest. A follow-up that ends late counts as a turn that went ahead and ended late.
- A turn whose client hangs up before its stop has succeeded is withdrawn, and begins no hold, even if all of it was sent.
- A turn keeps the holds that have counted against it, even if it's given a slot and then put back.
- A hold outlasts a missed slot that comes before its own.
- A stop's helper outranks a hold. If one is still running when the held slot is given out, the follow-up is postponed as `busy`, and the hold ends.

### Setting the clock
- Setting the clock shortens neither the wait for cooling nor a reservation.
- When the clock is set past the start of a held slot, that slot is missed. If the slot would now fall in listening time, or be two slots or more further off, the hold moves to the first slot of its kind from the earliest moment at which it has been due. That isn't a new hold, and only `status` shows it.
- If the clock has been set back during a hold, a request to listen has to end by the earliest moment at which the held slot has been due.

### The commands
- A transmit command that overruns by 250 ms gets SIGTERM, and SIGKILL 100 ms later, along with all that it started. A turn that fails is never repeated.
- If a transmit command can't be killed, or a process of its survives it, a stop is sent at once, and another when it ends. Nothing else is sent until then. If the daemon is told to exit first, it exits with 1, and the next run treats that as a crash.
- The stop command gets 5 s, whatever the allowance, and is tried again a second later until it succeeds. When the daemon is told to exit, it gives up after three tries, and exits with 1.
- Waiting for a stop's helper only holds up the start of turns. The turn before it still ends, and its heat is counted, by the stop that succeeded. The daemon takes requests meanwhile, and exits with 0 if it's told to. The helper has to be gone when a slot is given out.
- If nobody reads the log, lines are dropped, and neither the commands nor the daemon's exit wait for it.
- Neither command can gain privileges, as with sudo.

### The folder and the disk
- Only making and locking the daemon's folder come before its first stop, so a disk that has hung delays it. A second daemon on the same folder exits without sending one. A new folder is private to its user, and anyone who can reach the socket may transmit.
- No turn is sent unless it could be recorded in state.json. If that takes longer than 500 ms and the tolerance, the slot is missed. If that file is damaged, the daemon sends its stop and exits.
- A turn is only started once the disk has confirmed, as its slot begins, that the folder is still there. If the disk fails or hangs then, the turn is postponed, and the daemon goes on.
- Each save locks the folder itself, so another program that holds an flock on it holds up turns and requests to listen.
- Removing state.json alone isn't a loss of the folder. The daemon goes on, and its next save writes the file again.
- A daemon that has lost its folder still records its last turn in the one that it had, if that exists under any name and has its own daemon.lock or transmit.lock. Otherwise it saves nothing, and a run that finds its state treats an unfinished turn as a crash.

### Restarts and reboots
- Heat and listening time outlast a restart, and waiting turns don't.
- After a crash during a turn, the heat is taken to be at its cap, or the saved heat if that's more. If the options have changed, the worse of the old and the new counts. A turn that's no stronger than the cooling adds nothing.
- If a transmit command has outlived a crash, the new daemon sends a stop, waits for it to end and sends another. If it's told to exit first, it exits with 1.
- A wait for cooling that had run out may come back after a reboot, because only the time since the machine started counts.
- Listening that ran out while the daemon was running doesn't come back after a reboot, unless the disk fails or the daemon dies within a second of its end. After a clean exit, no more comes back than was left. After a crash during it, as much may come back as was left at the last save. The time since the machine started comes off either, unless the new uptime is already the greater.
- If slots have ever been reserved, a clean exit waits up to 5 s for the disk to record how much is left. If that fails, the daemon logs it, and still exits with 0.
