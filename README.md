# Transmit Slot Keeper

A Linux daemon that shares one amateur transmitter among programs that send in fixed time slots. They ask for turns through a Unix socket. It keeps slots quiet for replies, waits for the transmitter to cool, and explains each postponement.

## Try it

    stet build
    tmp/main -d run serve --transmit demo/transmit --stop demo/stop --slot 3s --heat-limit 300 &
    sleep 1
    tmp/main -d run send --name contact --seconds 2 --watts 100 --slots even --listen 1 --message "CQ N0CALL"
    tmp/main -d run send --name beacon --seconds 2 --watts 120
    tmp/main -d run status
    kill $!
    cat radio.log

The beacon is postponed once for the contact's replies, and once for heat. `send` exits with 0 once its turn has been sent, with 1 if it wasn't sent in full, and with 2 for a wrong option.

## Running a station

| Option of `serve` | Default | |
|-|-|-|
| `--transmit PROGRAM` | | Sends one turn, and exits. It's given `TX_NAME`, `TX_SECONDS`, `TX_WATTS`, `TX_MESSAGE` and `TX_SLOT_MS`, the slot's start in Unix milliseconds |
| `--stop PROGRAM` | | Takes the transmitter off the air, and exits with 0. It's run at startup and after every turn, so it has to be safe to repeat |
| `--slot` | 15s | Slots are counted from 1970, so these are even at 0 and 30 seconds past the minute |
| `--tolerance` | 100ms | How far into its slot a turn may still start |
| `--cooling` | 25 | The watts that the transmitter can send all day |
| `--heat-limit` | 3000 | The joules that it can take beyond that |

Each watt sent adds a joule of heat a second, and `--cooling` joules leave each second. So by default a cold transmitter can be keyed at 100 W for 40 seconds.

Run the daemon under something that restarts it, and keep the radio's own time-out timer on, since a daemon that's dead or frozen can't stop anything.

## The socket

Connect to `socket` in the daemon's folder, write one line of JSON, and read events until the daemon hangs up. **Closing your end, even just for writing, withdraws the turn,** and cuts it off if it's on the air.

    {"request":"turn","name":"contact","seconds":2,"watts":100,"slots":"even","listen":1,"message":"CQ N0CALL"}

The last three fields are optional. `slots` is `even`, `odd` or `either`, and `listen` is how many slots to keep quiet afterward. The other request is `{"request":"status"}`.

| `event` | Fields |
|-|-|
| `queued` | `ahead` |
| `postponed` | `slot`, `explanation` and `reason`: `parity`, `busy`, `listening`, `heat`, `older_turn`, `missed` or `disk` |
| `started` | `slot` |
| `finished` | `heat_joules`, and `listening_until` if it reserved any slots |
| `failed` | `explanation`. Some or all of the turn may have been sent |
| `refused` | `explanation`. Nothing was sent |
| `status` | `heat_joules`, `limit_joules`, `waiting`, and where they apply `sending`, `listening_for` and `listening_until` |

## What's proved

- **Overlaps.** A slot is given to a turn only when the transmitter is free, the slot is of the right kind and isn't reserved for listening, and the heat allows it. In the daemon's record of one run, no two transmissions or listening times overlap. After a transmit command has been started, its turn isn't ended until a stop command has exited with 0.
- **Heat.** A turn that's given a slot keeps the modeled heat within the limit, provided that it's stopped within a second of its planned end. If stopping takes longer, the extra heat is counted, up to twice the limit.
- **Lateness.** The transmit command is started at most once for each booking, and only if the last reading of the clocks was within the tolerance of its slot's start. The system can still delay a start after that reading, so the time is checked again on every start, and a late command is cut off.
- **Crashes.** The daemon doesn't load its state, open its socket or transmit until a stop command has exited with 0. Each transmission follows a successful save.

The rest is only tested. That includes the order of turns and that each is sent in the end, the explanations, working out slots from the clock, handing a booking to the task that sends it, what's saved and restored, and killing a command's processes. src/main.tests runs the daemon on a simulated machine with pauses, clock changes, crashes and a failing disk. The scripts in test/ use real processes and signals.

NOTES.md has the finer rules and the open questions.
