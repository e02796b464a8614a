# Notes

## Open questions about the spec
- **Does a turn whose slot was missed still want to be sent?** We assume so. It keeps its place and waits for another slot. A program whose message has gone stale hangs up.
- **How hot is the transmitter after a crash during a turn?** It may have stayed keyed for any length of time, so we assume the worst that the model allows, which is twice the limit, or the saved heat if that's more. If the options have changed, the worse of the old and the new counts. With the defaults, that costs at least two minutes of silence. A turn that's no stronger than the cooling adds nothing. Without such a ceiling, a power cut overnight would lock the station out for days.
- **Should that ceiling also apply when the stop command keeps failing?** It does now. After five minutes stuck at 100 W, the next such turn waits under three minutes. Counting all of the heat would make that about 14.
- **Should a wait that had run out come back after a reboot?** It can, because only the time since the machine started counts, and the longest listening time is over four hours. Trusting the wall clock would avoid that, but a wrong clock could then shorten a wait.
- **May a command leave a process running in the background?** We assume not. A transmit command's are killed when it exits, and the turn still counts as finished, even if one of them was playing the message. It could count as failed. A stop command fails, even with exit code 0, if such a process holds its output for 5 s, so the daemon may never get going. Going by the exit code alone would trust a stop that's still under way.
- **Should the first stop come even before the daemon's lock?** It comes after, so that starting a second daemon by mistake can't cut off a turn. So if the folder's disk has hung, the stop after a crash waits for it.
- **Is steady cooling a good enough model?** A real heat sink cools faster when it's hotter. We chose a constant rate, since an operator can read it off the transmitter's continuous rating.
- **Should a contact in progress outrank a beacon?** The spec gives no priorities, so there are none.

## Rules that must always hold
1. Two of my programs are never on the air at once.
2. Nothing is sent in a slot that was reserved for hearing replies.
3. A turn that would take my transmitter over its heat limit waits.
4. A turn starts at the beginning of a slot of the kind that it asked for. It's never started late.
5. After a crash, my transmitter is told to stop before anything else happens.
6. Whenever my turn is passed over, I'm told why.
7. If my transmitter is stopped within the allowance that I gave, no turn takes it over its heat limit.
8. Whenever a turn finishes late, its client is told by how much.
9. None of the signals that README.md says the daemon catches ends it without a stop being sent.

## Other rules
- The oldest turn that can use a slot gets it, but a later turn may not delay the oldest, by its planned airtime, its heat or its listening. If one goes ahead and then ends late, no other goes ahead of the oldest until the turns that it passed have been sent.
- A slot is given out 500 ms before it begins. A turn that's asked for after that is postponed as `missed`. All turns wait for the next if the transmitter hasn't been stopped by then.
- If several slots in a row are missed, a waiting turn is told once, about the last. One that had been booked is told about its own slot too.
- A turn may be longer than a slot. Even or odd refers to the slot that it starts in.
- Listening takes the whole slots that follow the stop, even if the turn failed or was cut off. It keeps the same program's next turn out too.
- A turn is planned as its length plus `--stop-allowance`, in waiting for heat, in being refused and in going ahead of the oldest. Its heat is then counted from the start of its slot until the stop really succeeds, and the transmitter is free from then.
- A turn that would overheat even a cold transmitter is refused at once.
- A transmit command that overruns by 250 ms gets SIGTERM, and SIGKILL 100 ms later, along with all that it started. A turn that fails is never repeated.
- If a transmit command can't be killed, or a process of its survives it, a stop is sent at once, and another when it ends. Nothing else is sent until then. If the daemon is told to exit first, it exits with 1, and the next run treats that as a crash.
- The stop command gets 5 s, and is tried again a second later until it succeeds. When the daemon is told to exit, it gives up after three tries, and exits with 1.
- What the transmit command prints goes into the daemon's log. If nobody reads the log, lines are dropped, and neither command waits.
- Neither command can gain privileges, as with sudo, or be kept in the daemon's folder.
- Only making and locking the daemon's folder come before its first stop. A second daemon on the same folder exits without sending one. A new folder is private to its user, and anyone who can reach the socket may transmit.
- If a transmit command has outlived a crash, the new daemon sends a stop, waits for it to end and sends another. If it's told to exit first, it exits with 1.
- Heat and listening time outlast a restart, and waiting turns don't. Setting the clock shortens neither wait.
- No turn is sent unless it could be recorded in state.json. If that takes longer than 500 ms and the tolerance, the slot is missed. If that file is damaged, the daemon sends its stop and exits.
- At most 200 turns can wait. Each can have up to an hour, 5,000 W, 1,000 listening slots and a message of 4,096 bytes. A request has to arrive within 10 s.
