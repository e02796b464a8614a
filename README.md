# Transmit Slot Keeper

This is a Linux daemon for a radio amateur whose beacon, message program and contact program all want the same transmitter. They ask for it through a Unix socket, and the daemon lets one send at a time. It keeps the transmitter quiet while replies are due, waits for it to cool, and tells each program why it has to wait.

## Slots, turns and heat

A **slot** is a fixed stretch of the clock, 15 seconds long unless you choose otherwise. Slots are numbered from the start of 1970, so all stations agree on which are even and which are odd. By default, the even ones begin at 0 and 30 seconds past the minute.

A **turn** is one transmission. A program asks for it with a name, a length and a power, and may say that it needs an even or an odd slot. The turn waits in a queue, and starts at the beginning of a slot. Each slot is given out 500 ms before it begins, and the turns that don't get it are **postponed**. A program can also reserve slots for **listening**, and nothing is sent in those.

The **heat** is the daemon's estimate of how warm the transmitter is, in joules. Each watt that's sent adds a joule a second, and a fixed number of joules leave each second, however hot it is. A turn that would take the heat over its limit waits. By default, 25 joules leave each second and the limit is 3,000, so a cold transmitter can be on the air at 100 W for 40 seconds.

## Try it

Run this from the top of the project. It needs no radio, since the two commands in demo/ only write to radio.log. `-d` names the daemon's folder, which has its socket and its saved state.

    stet build
    tmp/main -d run serve --transmit demo/transmit --stop demo/stop --slot 3s --heat-limit 300 &
    sleep 1
    tmp/main -d run send --name contact --seconds 2 --watts 100 --slots even --listen 1 --message "CQ N0CALL"
    tmp/main -d run send --name beacon --seconds 2 --watts 120
    tmp/main -d run status
    kill $!; wait $!
    cat radio.log

The contact is sent in an even slot, and reserves the next one for listening. The beacon is then postponed once for the contact's replies, and once for heat. `send` prints each thing that happens to its turn. It exits with 0 once the turn has been sent, with 1 if it wasn't sent in full, and with 2 for a wrong option.

## Running a station

`serve` runs the daemon, which reaches your radio through two programs that you supply.

- The **transmit command,** `--transmit PROGRAM`, sends one turn and exits when that's done. It's given the variables `TX_NAME`, `TX_SECONDS`, `TX_WATTS`, `TX_MESSAGE` and `TX_SLOT_MS`, which is the slot's start in Unix milliseconds. What it prints goes into the daemon's log, on standard error.
- The **stop command,** `--stop PROGRAM`, takes the transmitter off the air and exits with 0. It's run at startup and after every turn, so it has to be safe to repeat.

Each has to do its work in the foreground, and be kept outside the daemon's folder.

| Option of `serve` | Default | What it sets |
|-|-|-|
| `--slot` | 15s | The length of a slot |
| `--tolerance` | 100ms | How far into its slot a turn may still start |
| `--stop-allowance` | 1s | The time that's planned on top of each turn's length, from 1s to 10s |
| `--cooling` | 25 | The joules that leave each second, which is the watts that the transmitter can send all day |
| `--heat-limit` | 3000 | The most heat that a turn may reach, in joules |
| `--hold-limit` | 6 | How many times contacts may hold a slot ahead of the oldest waiting turn, from 1 to 100 |

The allowance has to cover your stop command, and any delay in starting or ending the transmit command. A turn **ends late** if its stop succeeds after its slot's start, plus its length, plus `--stop-allowance`. It may then have gone over the heat limit, so raise the allowance. The log says by how much it was late, even if it failed. If it finished, `send` shows that too, and still exits with 0.

To end the daemon, press Ctrl-C or send it SIGTERM. It cuts off any turn and stops the transmitter first. Run it under something that restarts it, and keep the radio's own time-out timer on, since a daemon that's dead or frozen can't stop anything.

## Making a contact

In a contact, two stations take every second slot each. With `--hold`, a turn keeps a slot for the next turn of the same name, and that's called a **hold**. This contact sends in every second slot, and the beacon waits until it's over, though it asked before the second turn did.

    tmp/main -d run serve --transmit demo/transmit --stop demo/stop --slot 3s &
    daemon=$!
    sleep 1
    over() { tmp/main -d run send --name contact --seconds 2 --watts 50 --slots even --listen 1 "$@"; }
    over --hold --message "CQ N0CALL"
    tmp/main -d run send --name beacon --seconds 5 --watts 5 &
    sleep 1
    over --hold --message "K1ABC N0CALL -10"
    over --message "K1ABC N0CALL 73"
    wait $!
    kill $daemon; wait $daemon

A hold begins when such a turn finishes, even late, but not if it fails or is withdrawn. The **held slot** is the first that's even or odd like the one in which the turn started, isn't reserved for listening, and hasn't been given out. No turn gets a slot before it.

That slot is given out 500 ms before it begins, so ask before then. The **follow-up** is the oldest waiting turn of that name whose `slots` suits it.
- If the heat allows, it gets the slot ahead of every older turn, and the hold ends.
- If it's too hot, it's postponed as `heat`, nobody gets the slot, and a new hold begins on the slot two later.
- If there's none, the hold ends, and the slot is given out as usual.

The turns that a hold passes over are postponed as `parity` or `listening` where that applies, and otherwise as `held`.

Each hold counts against the oldest turn that's waiting when it begins, whatever its name. No hold begins while the oldest has `--hold-limit` against it. A turn that asked for one then finishes as usual and is told why, and the slot of a follow-up that's too hot is given out as usual.

A hold ends if its slot is missed or the daemon restarts. A follow-up that gets its slot and can't be started goes back to its place in the queue, with no hold.

## Listening first

`listen` keeps 1 to 1,000 slots quiet, from the next one on, and sends nothing. Here the beacon waits for two slots.

    tmp/main -d run serve --transmit demo/transmit --stop demo/stop --slot 3s &
    sleep 1
    tmp/main -d run listen --name contact --count 2
    tmp/main -d run status
    tmp/main -d run send --name beacon --seconds 2 --watts 5
    kill $!; wait $!

It prints the answer, and exits with 0 if the slots are reserved, with 1 if it's refused, and with 2 for a wrong option.

The request doesn't join the queue. Waiting turns keep their places and are postponed as `listening`, even the listener's own, and even one that was about to start. The slots outlast a hangup, a restart and a crash.

Any program may ask again while slots are reserved. The count then starts afresh from the next slot, under the new name, but **a smaller count gives no slot back.**

It's refused, and nothing changes, in each of these cases.
- A turn that's on the air may not be over when the next slot begins, going by its length and `--stop-allowance`.
- One of the slots is held for a contact, even the listener's own.
- The reservation can't be recorded.

## The socket

Your own programs can do without `send`. Connect to `socket` in the daemon's folder, write one line of JSON, and read events, one on each line, until the daemon hangs up.

    {"request":"turn","name":"contact","seconds":2,"watts":100,"slots":"even","listen":1,"message":"CQ N0CALL","hold":true}

The last four fields are optional. `slots` is `even`, `odd` or `either`, `listen` is how many slots to keep quiet afterward, and `hold` is false by default. The other two requests are answered with one event each, and need all of their fields.

    {"request":"listen","name":"contact","count":2}
    {"request":"status"}

A client has to keep to three rules.
- **End the request with a newline,** or it's refused. That refusal may suggest `allow_unfinished_line`, but there's no such field.
- **Keep your end open.** Closing it, even just for writing, withdraws the turn, and cuts it off if it's on the air. You may then get no event at all. A pipe into `nc -N` or `socat` closes it in that way.
- **Keep reading.** A client that doesn't read its events can lose its turn, with no last event. That happens once its socket is full, after a few hundred postponements.

| `event` | Fields |
|-|-|
| `queued` | `ahead` |
| `postponed` | `slot`, `explanation` and `reason`: `parity`, `busy`, `listening`, `heat`, `older_turn`, `held`, `missed` or `disk` |
| `started` | `slot` |
| `finished` | `heat_joules`, `listening_until` if it reserved any slots, and `late_seconds`, rounded up to a millisecond, if it ended late. If it asked for a hold, either `held_slot`, or `hold_refused`, an explanation that names the oldest turn |
| `failed` | `explanation`. Some or all of the turn may have been sent |
| `refused` | `explanation`. Nothing was sent or reserved |
| `listening` | `listening_until`, the end of the last reserved slot |
| `status` | `heat_joules`, `limit_joules`, `waiting`, and where they apply `sending`, `listening_for`, `listening_until`, `held_for` and `held_slot` |

## Rare troubles

### Commands that leave a process behind

A background process of the transmit command is killed when the command exits. The turn still counts as finished, even if that process was playing the message.

A background process of the stop command is waited for while it holds the command's stdout or stderr. If it still does when the try's 5 s are up, the stop has failed even with exit code 0, and the process is killed unless it has left the command's process group. The log says so, and nothing is sent until a stop succeeds. One that holds neither, as after `>/dev/null 2>&1 &`, is left running, and the stop counts without it.

**A stop's helpers can hold up turns.** If a try of the stop command fails, runs out of time or is under way at a crash, a process that it started, called a helper, might still unkey the radio. So no turn starts until all of them have ended or been killed, however long that takes. The log says that the daemon is waiting, turns are postponed as `busy`, and `fuser run/stop.lock` helps to find the process. A crash leaves a helper to finish, and the new daemon sends its own stop first. What a successful stop leaves behind holds nothing up.

A helper is noticed by `stop.lock` in the daemon's folder, which it inherits as stdin and as descriptor 40. There are three kinds that **can't be noticed.**
- A helper may keep neither descriptor, as when it's started by Python's `subprocess` with `stdin=` or `input=`.
- The work may be handed to a process that the stop didn't start, such as `rigctld`, a service or another machine.
- A helper may date from before the folder or `stop.lock` was removed or replaced, or its try may have failed to lock that file, as when the disk has hung.

### Signals and terminals

The daemon catches SIGTERM, SIGINT, SIGHUP, SIGQUIT, SIGUSR1, SIGUSR2, SIGALRM, SIGVTALRM, SIGPROF, SIGXCPU, SIGIO, SIGPWR and SIGRTMIN to SIGRTMAX. At any of them, it cuts off the turn, stops the transmitter and exits with 0, or with 1 if the transmitter may still be on. It ignores Ctrl-Z. SIGKILL, SIGSTKFLT and the signals for faults, such as SIGSEGV and SIGABRT, kill it with no stop, and SIGSTOP, SIGTTIN and SIGTTOU freeze it.

**Don't let it log from the background to a terminal that has `stty tostop` set.** Its next line would freeze it, even on the air. Send the log to a file, with `2>> daemon.log`, or run `stty -tostop`.

### The folder

**Leave the daemon's folder alone while it runs.** If the folder, or a lock file in it, is removed, renamed or replaced, the daemon starts no more turns. Within 250 ms it acts as at SIGTERM, but logs why and exits with 1. It leaves a new daemon's socket and saved state alone. **A new or different folder knows nothing of the other's heat, listening or commands,** so let the old daemon exit, and the transmitter cool, before you use one.

If the stop command is inside the folder, as it can be with `-d .`, no stop is ever sent. The daemon stays up without getting ready, and logs the refusal every second.

### Crashes

After a crash, a turn that had been given a slot counts as sent, with its heat and its listening. That's so even if a listener had just taken the slot from it.

The heat is only counted up to twice the limit. If the transmitter was left on for minutes, it may be far hotter than `status` shows, and need longer to cool than the daemon waits.

### Listening

- A mistaken count can't be taken back, even by a restart. Removing `state.json` from the folder while the daemon is down does clear it, but forgets the heat too.
- A contact can't reserve its own held slot to hear a reply that runs on. If it just stays quiet, a waiting turn is sent in that slot.
- A turn that ends late can use up slots that a listener was given while it was on the air, and the listener isn't told.
- A request in the first instant of a slot can take that slot too, from a turn that was about to start.
- Setting the clock forward during a reservation, even by 10 ms, can keep one more slot quiet.

## What's proved

`stet prove --thorough` proves the rules below. A turn is *booked* once it has been given a slot. Its *planned end* is that slot's start, plus its length, plus the allowance.

- **Overlaps.** Only one turn is booked at a time. Once its transmit command has been started, it keeps the transmitter until the command has ended, no process holds its output, and a stop command has then exited with 0. A stop is tried even if the daemon gives up on the turn and exits.
- **Replies.** No turn is booked or started in a slot that's reserved for listening, and no reservation is shortened. A turn's own listening is counted from after its stop.
- **Listening first.** A request to listen runs no program, and changes neither the heat nor the queue. It's told `listening` only once its slots are saved and reserved. If it's refused, the running daemon has reserved nothing. It never gets a held slot, or one before the planned end of a turn on the air or a booked follow-up.
- **Heat.** A turn that's stopped by its planned end keeps the modeled heat within the limit.
- **Ending late.** `finished` has `late_seconds` exactly when the stop came after the planned end. It's the difference, rounded up to a millisecond. The extra heat is counted, up to twice the limit.
- **Slots.** The transmit command is started at most once for each booking, and only if the clock has just shown a slot of the right kind beginning, within the tolerance. The system can still delay the start, so the time is checked again afterward, and a late command is cut off.
- **Withdrawing.** A booked turn isn't started if the daemon has noticed that its client hung up.
- **The folder.** A turn is only started if a check, made after the wait for its slot, didn't find the folder lost.
- **Old stops.** A turn is only started if the stop command's lock was found free, and no stop has been run since.
- **Postponements.** When a slot is given out, each waiting turn gets either the slot or a `postponed` event. A turn also gets that event when slots are missed, when it's asked for after the coming slot was given out, and when it loses its booking.
- **Order, where no hold decides.** The queue is in order of arrival, and the planner books the oldest turn for any slot that it can use. A later turn only goes ahead if that leaves the oldest the slot that it was due in, supposing that it ends as planned and begins no hold. If the planner finds a turn blocked by parity, another turn, listening or heat, that's really so.
- **Holds.** If the limit allows, a hold begins exactly when a turn that asked for one finishes, or a follow-up is too hot. Its slot is even or odd like that turn's, and isn't reserved for listening. No turn is booked before that slot, and the follow-up gets it if the heat allows. The rules above about overlaps, replies, heat and postponements cover holds too.
- **The length of holds.** While a turn is the oldest waiting, no more holds begin than the limit. Unless the clock is set, a hold lasts until its slot is given out or has begun. However often the clock is set, its slot is put off by less than two slots.
- **Crashes.** The daemon doesn't load its state, open its socket or transmit until a stop command has exited with 0. Each booking is safely on the disk before its turn is sent, and what's saved reads back unchanged.
- **Restarts.** No crash or reboot shortens the wait for cooling or listening, however the clock was set. A booked turn counts as on the air until the new daemon's stop: its heat is counted, up to twice the limit that it was sent under, and its listening follows that stop. Between turns, restarting just the daemon adds nothing to either wait. A reboot between turns brings back no more listening than was left at the last save.

**A turn that ends late may go over the heat limit, or run into slots that a listener was given while it was on the air.**

The proofs take the clocks, the disk and the commands' exit codes at their word. They don't say that the daemon never panics, or that its tasks keep running. The one about restarts covers clocks that read under 1,000 years.

## What's only tested

`stet test --thorough --scripts` tests the rules below, and no proof covers them.

- **Order.** Every turn is sent in the end. The planner is asked about each slot that no hold decides, and works out when the oldest turn is due. A turn gives way to the oldest only when it has to. Turns that end late can't keep the oldest waiting, and others go ahead again once the turns that were passed have been sent.
- **Holds.** The held slot is the first one possible, and the right one is held after the clock is set. A restart ends a hold, and `finished` and `status` describe it truly.
- **Listening.** A request to listen is granted when nothing is in its way. Its slots are counted from when it arrived, and `listening_until` is the time at which they really end.
- **Pauses.** No pause is taken for a setting of the clock, so none moves a hold or a reservation.
- **Saving.** No other save overwrites a reservation or the record of a turn on the air. A refused request to listen is taken out of `state.json` again, and a disk that hangs under one doesn't hold up a stop. The state is saved when listening runs out, and at a clean exit, which waits at most 5 s for that.
- **What you're told.** Each postponement has the right `reason`, wording and figures, and events reach the client. A turn is reported as `failed` unless its transmit command exited with 0. The log reports a late turn or a failed stop, and `send` and `listen` show what they were told.
- **Options.** The options, the folder's path and the restored state reach the code that's proved. The transmit command is given its turn's length and power, and the limits on requests are kept.
- **Cutting off.** The daemon notices a hangup or a signal, cuts off a turn that overruns or is called off, and kills a command's processes. One that survives that is only noticed while it keeps a descriptor that it inherited.
- **Delays.** A log that nobody reads holds up neither the commands nor the daemon's exit. The stop after a crash doesn't wait for a sync.
- **The folder.** A new folder is private. The check on it notices each kind of loss, and the daemon then exits in time and spares a new daemon's socket and state.
- **Locks.** A second daemon is kept out, and a new one waits for a transmit command that outlived a crash. A stop's helpers hold its lock after a failure or a crash, and not after it succeeds.

## Working on it

NOTES.md has the finer rules. In the code, begin with src/main.stet, which starts the daemon's tasks. src/sessions.stet answers clients, src/radio.stet sends turns, and src/saving.stet decides when the state is saved. They share the state in src/keeper.stet, which books turns through src/transmitter.stet.

The tests in src/scenes/ run the daemon on the simulated machine in src/stage/, with pauses, clock changes, crashes and a failing disk. One of them generates runs of those, and src/audit.tests judges each by what reached the radio. Others lose the folder, or reboot by shifting the uptime. src/keeper/holding.tests compares holds with a plain model of their rules.

The scripts in test/ use real processes, signals and a terminal. `PROGRAM=$PWD/tmp/main slow/pauses.py` pauses real daemons for two minutes, and has to be run by hand.
