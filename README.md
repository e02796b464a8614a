# Transmit Slot Keeper

A Linux daemon that shares one amateur transmitter among programs that send in fixed time slots. They ask for turns through a Unix socket. It keeps slots quiet for replies, waits for the transmitter to cool, and explains each postponement.

## Try it

    stet build
    tmp/main -d run serve --transmit demo/transmit --stop demo/stop --slot 3s --heat-limit 300 &
    sleep 1
    tmp/main -d run send --name contact --seconds 2 --watts 100 --slots even --listen 1 --message "CQ N0CALL"
    tmp/main -d run send --name beacon --seconds 2 --watts 120
    tmp/main -d run status
    kill $!
    cat radio.log

The beacon is postponed once for the contact's replies, and once for heat. `send` exits with 0 once its turn has been sent, with 1 if it wasn't sent in full, and with 2 for a wrong option.

## Running a station

| Option of `serve` | Default | |
|-|-|-|
| `--transmit PROGRAM` | | Sends one turn, and exits when that's done. What it prints is logged. It's given `TX_NAME`, `TX_SECONDS`, `TX_WATTS`, `TX_MESSAGE` and `TX_SLOT_MS`, the slot's start in Unix milliseconds |
| `--stop PROGRAM` | | Takes the transmitter off the air, and exits with 0. It's run at startup and after every turn, so it has to be safe to repeat |
| `--slot` | 15s | Slots are counted from 1970, so these are even at 0 and 30 seconds past the minute |
| `--tolerance` | 100ms | How far into its slot a turn may still start |
| `--stop-allowance` | 1s | The time that's planned on top of each turn's length, from 1s to 10s. It has to cover your stop command, and any delay in starting or ending the transmit command |
| `--cooling` | 25 | The watts that the transmitter can send all day |
| `--heat-limit` | 3000 | The joules that it can take beyond that |
| `--hold-limit` | 6 | How many holds may begin while one turn is the oldest waiting, from 1 to 100 |

**Each command has to do its work in the foreground.**
- A background process of the transmit command is killed when the command exits. The turn still counts as finished, even if that process was playing the message.
- A background process of the stop command is waited for while it holds the command's stdout or stderr. If it still does when the try's 5 s are up, the stop has failed even with exit code 0, and the process is killed unless it has left the command's process group. The log says so, and nothing is sent until a stop succeeds. One that holds neither, as after `>/dev/null 2>&1 &`, is left running, and the stop counts without it.

**A stop's helpers can hold up turns.** If a try of the stop command fails, runs out of time or is under way at a crash, a process that it started might still unkey the radio. So no turn starts until all of them have ended or been killed, however long that takes. The log says that the daemon is waiting, turns are postponed as `busy`, and `fuser run/stop.lock` helps to find the process. A crash leaves a helper to finish, and the new daemon sends its own stop first. What a successful stop leaves behind holds nothing up.

A helper is noticed by `stop.lock` in the daemon's folder, which it inherits as stdin and as descriptor 40. These **can't be noticed:**
- One that keeps neither, as from Python's `subprocess` with `stdin=` or `input=`.
- Work that's handed to a process which the stop didn't start, such as `rigctld`, a service or another machine.
- One from before the folder or `stop.lock` was removed or replaced, or whose try couldn't lock that file, as when the disk has hung.

Each watt sent adds a joule of heat a second, and `--cooling` joules leave each second. So by default a cold transmitter can be keyed at 100 W for 40 seconds.

A turn ends late if its stop succeeds after its slot's start, plus its length, plus `--stop-allowance`. It may then have gone over the heat limit, so raise the allowance. The log says by how much it was late, even if it failed. If it finished, `send` shows that too, and still exits with 0.

The daemon catches SIGTERM, SIGINT, SIGHUP, SIGQUIT, SIGUSR1, SIGUSR2, SIGALRM, SIGVTALRM, SIGPROF, SIGXCPU, SIGIO, SIGPWR and SIGRTMIN to SIGRTMAX. At any of them, it cuts off the turn, stops the transmitter and exits with 0, or with 1 if the transmitter may still be on. It ignores Ctrl-Z. SIGKILL, SIGSTKFLT and the signals for faults, such as SIGSEGV and SIGABRT, kill it with no stop, and SIGSTOP, SIGTTIN and SIGTTOU freeze it.

**Don't let it log from the background to a terminal that has `stty tostop` set.** Its next line would freeze it, even on the air. Send the log to a file, with `2>> daemon.log`, or run `stty -tostop`.

**Leave its folder alone while it runs.** If the folder, or a lock file in it, is removed, renamed or replaced, the daemon starts no more turns. Within 250 ms it acts as at SIGTERM, but logs why and exits with 1. It leaves a new daemon's socket and saved state alone. **A new or different folder knows nothing of the other's heat, listening or commands,** so let the old daemon exit, and the transmitter cool, before you use one.

Run the daemon under something that restarts it, and keep the radio's own time-out timer on, since a daemon that's dead or frozen can't stop anything.

## Making a contact

With `--hold`, a turn keeps a slot for the next turn of the same name. This contact sends in every second slot, and the beacon waits until it's over, though it asked before the second turn did.

    tmp/main -d run serve --transmit demo/transmit --stop demo/stop --slot 3s &
    daemon=$!
    sleep 1
    over() { tmp/main -d run send --name contact --seconds 2 --watts 50 --slots even --listen 1 "$@"; }
    over --hold --message "CQ N0CALL"
    tmp/main -d run send --name beacon --seconds 5 --watts 5 &
    sleep 1
    over --hold --message "K1ABC N0CALL -10"
    over --message "K1ABC N0CALL 73"
    wait $!
    kill $daemon

A hold begins when such a turn finishes, even late, but not if it fails or is withdrawn. The **held slot** is the first that's even or odd like the one in which the turn started, isn't reserved for listening, and hasn't been given out. No turn gets a slot before it.

That slot is given out 500 ms before it begins, so ask before then. The **follow-up** is the oldest waiting turn of that name whose `slots` suits it.
- If the heat allows, it gets the slot ahead of every older turn, and the hold ends.
- If it's too hot, it's postponed as `heat`, nobody gets the slot, and a new hold begins on the slot two later.
- If there's none, the hold ends, and the slot is given out as usual.

The turns that a hold passes over are postponed as `parity` or `listening` where that applies, and otherwise as `held`.

Each hold counts against the oldest turn that's waiting when it begins, whatever its name. No hold begins while the oldest has `--hold-limit` against it. A turn that asked for one then finishes as usual and is told why, and the slot of a follow-up that's too hot is given out as usual.

A hold ends if its slot is missed or the daemon restarts. A follow-up that gets its slot and can't be started goes back to its place in the queue, with no hold.

## Listening first

`listen` keeps 1 to 1,000 slots quiet, from the next one on, and sends nothing. Here the beacon waits for two slots.

    tmp/main -d run serve --transmit demo/transmit --stop demo/stop --slot 3s &
    sleep 1
    tmp/main -d run listen --name contact --count 2
    tmp/main -d run status
    tmp/main -d run send --name beacon --seconds 2 --watts 5
    kill $!

It prints the answer, and exits with 0 if the slots are reserved, with 1 if it's refused, and with 2 for a wrong option.

The request doesn't join the queue. Waiting turns keep their places and are postponed as `listening`, even the listener's own, and even one that was about to start. The slots outlast a hangup, a restart and a crash.

Any program may ask again while slots are reserved. The count then starts afresh from the next slot, under the new name, but **a smaller count gives no slot back.**

It's refused, and nothing changes, if
- a turn that's on the air may still be when the next slot begins, going by its length and `--stop-allowance`
- one of the slots is held for a contact, even the listener's own
- the reservation can't be recorded.

## The socket

Connect to `socket` in the daemon's folder, write one line of JSON, and read events until the daemon hangs up. **Closing your end, even just for writing, withdraws the turn,** and cuts it off if it's on the air.

    {"request":"turn","name":"contact","seconds":2,"watts":100,"slots":"even","listen":1,"message":"CQ N0CALL","hold":true}

The last four fields are optional. `slots` is `even`, `odd` or `either`, `listen` is how many slots to keep quiet afterward, and `hold` is false by default. The other two requests are answered with one event each, and need all of their fields.

    {"request":"listen","name":"contact","count":2}
    {"request":"status"}

| `event` | Fields |
|-|-|
| `queued` | `ahead` |
| `postponed` | `slot`, `explanation` and `reason`: `parity`, `busy`, `listening`, `heat`, `older_turn`, `held`, `missed` or `disk` |
| `started` | `slot` |
| `finished` | `heat_joules`, `listening_until` if it reserved any slots, and `late_seconds`, rounded up to a millisecond, if it ended late. If it asked for a hold, either `held_slot`, or `hold_refused`, an explanation that names the oldest turn |
| `failed` | `explanation`. Some or all of the turn may have been sent |
| `refused` | `explanation`. Nothing was sent or reserved |
| `listening` | `listening_until`, the end of the last reserved slot |
| `status` | `heat_joules`, `limit_joules`, `waiting`, and where they apply `sending`, `listening_for`, `listening_until`, `held_for` and `held_slot` |

## What's proved

A turn is *booked* once it has been given a slot. Its *planned end* is that slot's start, plus its length, plus the allowance.

- **Overlaps.** Only one turn is booked at a time. Once its transmit command has been started, it keeps the transmitter until the command has ended, no process holds its output, and a stop command has then exited with 0. A stop is tried even if the daemon gives up on the turn and exits.
- **Replies.** No turn is booked or started in a slot that's reserved for listening, and no reservation is shortened. A turn's own listening is counted from after its stop.
- **Listening first.** A request to listen runs no program, and changes neither the heat nor the queue. It's told `listening` only once its slots are saved and reserved. If it's refused, the running daemon has reserved nothing. It never gets a held slot, or one before the planned end of a turn on the air or a booked follow-up.
- **Heat.** A turn that's stopped by its planned end keeps the modeled heat within the limit.
- **Ending late.** `finished` has `late_seconds` exactly when the stop came after the planned end. It's the difference, rounded up to a millisecond. The extra heat is counted, up to twice the limit.
- **Slots.** The transmit command is started at most once for each booking, and only if the clock has just shown a slot of the right kind beginning, within the tolerance. The system can still delay the start, so the time is checked again afterward, and a late command is cut off.
- **Withdrawing.** A booked turn isn't started if the daemon has noticed that its client hung up.
- **The folder.** A turn is only started if a check, made after the wait for its slot, didn't find the folder lost.
- **Old stops.** A turn is only started if the stop command's lock was found free, and no stop has been run since.
- **Postponements.** When a slot is given out, each waiting turn gets either the slot or a `postponed` event. A turn also gets that event when slots are missed, when it's asked for after the coming slot was given out, and when it loses its booking.
- **Order, where no hold decides.** The queue is in order of arrival, and the planner books the oldest turn for any slot that it can use. A later turn only goes ahead if that leaves the oldest the slot that it was due in, supposing that it ends as planned and begins no hold. If the planner finds a turn blocked by parity, another turn, listening or heat, that's really so.
- **Holds.** If the limit allows, a hold begins exactly when a turn that asked for one finishes, or a follow-up is too hot. Its slot is even or odd like that turn's, and isn't reserved for listening. No turn is booked before that slot, and the follow-up gets it if the heat allows. The rules above about overlaps, replies, heat and postponements cover holds too.
- **The length of holds.** While a turn is the oldest waiting, no more holds begin than the limit. Unless the clock is set, a hold lasts until its slot is given out or has begun. However often the clock is set, its slot is put off by less than two slots.
- **Crashes.** The daemon doesn't load its state, open its socket or transmit until a stop command has exited with 0. Each booking is safely on the disk before its turn is sent, and what's saved reads back unchanged.
- **Restarts.** No crash or reboot shortens the wait for cooling or listening, however the clock was set. A booked turn counts as on the air until the new daemon's stop: its heat is counted, up to twice the limit that it was sent under, and its listening follows that stop. Between turns, restarting just the daemon adds nothing to either wait. A reboot between turns brings back no more listening than was left at the last save.

**A turn that ends late may go over the heat limit, or run into slots that a listener was given while it was on the air.**

The proofs take the clocks, the disk and the commands' exit codes at their word. They don't say that the daemon never panics, or that its tasks keep running. The one about restarts covers clocks that read under 1,000 years.

## What's only tested

- That every turn is sent in the end, that the planner is asked about each slot that no hold decides, and working out when the oldest is due.
- That a turn is reported as `failed` unless its transmit command exited with 0.
- That a turn gives way to the oldest only when it has to, that turns which end late can't keep the oldest waiting, and that others go ahead again once the turns that were passed have been sent.
- That the held slot is the first one possible, which slot is held after the clock is set, that a restart ends a hold, and what `finished` and `status` say about one.
- That a request to listen is granted when nothing is in its way, that its slots are counted from when it arrived, and that `listening_until` is the time at which they really end.
- That no other save overwrites a reservation or the record of a turn on the air, that a refused request to listen is taken out of state.json again, and that a disk which hangs under one doesn't hold up a stop.
- The `reason`, wording and figures of each postponement, and getting events to the client.
- What the log says about a late turn or a failed stop, and what `send` and `listen` show.
- That the options, the folder's path and the restored state reach the code that's proved, and that the command is given its turn's length and power.
- Noticing a hangup or a signal, cutting off a turn that overruns or is called off, and killing a command's processes. One that survives that is only noticed while it keeps a descriptor that it inherited.
- That a log which nobody reads holds up neither the commands nor the daemon's exit, and that the stop after a crash doesn't wait for a sync.
- That the check on the folder notices each kind of loss, that the daemon then exits in time, and that it spares a new daemon's socket and state.
- That a stop's helpers hold its lock after a failure or a crash, and not after it succeeds.
- That no pause is taken for a setting of the clock, and so none moves a hold or a reservation.
- That the state is saved when listening runs out, and at a clean exit.
- The locks, the wait for a command that outlived a crash, the private folder and the limits on requests.

The tests in src/scenes/ run the daemon on a simulated machine with pauses, clock changes, crashes and a failing disk. One of them generates runs of those, and src/audit.tests judges each by what reached the radio. Others lose the folder, or reboot by shifting the uptime. src/keeper.tests compares holds with a plain model of their rules. The scripts in test/ use real processes, signals and a terminal. `PROGRAM=$PWD/tmp/main slow/pauses.py` pauses real daemons for two minutes, and has to be run by hand.

NOTES.md has the finer rules and the open questions.
