# Notes

## Open questions
SPEC.md gives no numbers. These are the readings that were chosen, and the owner may want others.
- How much is "far less often than chance"? At most half as often.
- How many are "enough observations"? Enough that chance predicts 10 samples with both threads busy.
- How near is "near one processor"? From 0.7 to 1.4.
- When does a turn become a "phase"? When two threads don't swap back and forth within half a second.
- Is a thread that's pinned to a processor of its own "confined"? Yes, so it's never blamed, even if it does share a lock.

## Rules that must always hold
1. A thread that's confined to one processor is never blamed on a lock.
2. A thread that mostly waits for a processor is never blamed on a lock.
3. Threads that work in separate phases aren't compared as rivals.
4. Every pair in a reported group was observed enough, and was busy together far less often than chance predicts.
5. A reported group's combined use stays near one processor.
6. I'm never told to keep no threads, or more than the group has.
7. Watching a program never changes or stops it.
