# Notes

## Open questions about the spec
- **Does a turn whose slot was missed still want to be sent?** We assume so. It keeps its place and waits for another slot. A program whose message has gone stale hangs up.
- **How hot is the transmitter after a crash during a turn?** It may have stayed keyed for any length of time, so we assume the worst that the model allows, which is twice the limit. With the defaults, that costs at least two minutes of silence. Without such a ceiling, a power cut overnight would lock the station out for days.
- **Is steady cooling a good enough model?** A real heat sink cools faster when it's hotter. We chose a constant rate, since an operator can read it off the transmitter's continuous rating.
- **Should a contact in progress outrank a beacon?** The spec gives no priorities, so there are none.

## Rules that must always hold
1. Two of my programs are never on the air at once.
2. Nothing is sent in a slot that was reserved for hearing replies.
3. A turn that would take my transmitter over its heat limit waits.
4. A turn starts at the beginning of a slot of the kind that it asked for. It's never started late.
5. After a crash, my transmitter is told to stop before anything else happens.
6. Whenever my turn is passed over, I'm told why.
