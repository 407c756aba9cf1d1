# Notes

## Open questions
- Should a group add to the total if its mutex is stuck? Eight threads that take turns for 2 s, sleeping for 0.1 ms between, and then hang can be found as a group. The last line is then "at least 6 of 9 threads can go. 1 mutex is stuck." I kept that, since the total has to be at least the largest piece of advice.

## Rules that must always hold
1. A thread that's confined to one processor is never blamed on a lock.
2. A thread that mostly waits for a processor is never blamed on a lock.
3. Threads that work in separate phases aren't compared as rivals.
4. Every pair in a reported group was observed enough, and was busy together far less often than chance predicts.
5. A reported group's combined use stays near one processor.
6. I'm never told to keep no threads, or more than the group has.
7. Watching a program never changes or stops it.
8. Time that a group's threads spend waiting on something other than a lock, while another of them works, is never taken for time that one thread would save.
9. Waiting for a futex, a file lock or a System V semaphore never makes a thread seem worth keeping.
10. The first line never shows less use than the threads in the table had between them.
11. The kernel's rounding alone is never put down to unseen threads, however short the watch.
12. A warning never changes who's in a group, its speed or the number to keep.
13. A thread that's confined to one processor, or mostly waiting for one, is never named as a waiter and adds to no mutex's figures.
14. K threads are called spare only if at least K were waiting at once in nine tenths of the samples in use. A mutex's waiters are never all called spare.
15. No other kind of sleep counts as waiting for a mutex, so a pool that's idle on a condition variable, a semaphore or a pipe has no mutex listed for that. One that waits for its jobs while it holds a mutex does.
16. The total never changes anything that's printed above it.
17. A group whose waits couldn't be seen never adds to the total.
18. A thread that outranks the watcher is never in a group, and never adds to the total.
19. A mutex that's waited for and never let go, all through the watch's second half, has no spare waiters.
20. The total is at least the largest piece of advice, and never adds up advice that shares a thread, or whose threads never lived at the same time.

Rules 8 and 9 go by the rule on sleep: all sleep on a futex, a file lock or a System V semaphore is waiting for a turn, even if it's really a rest, and any other sleep is part of the job. Sleep that all of a group's threads do at once counts for nothing, even if it's part of the job.

Rules 13 to 15 go by the rule on mutexes: a thread waits for one when it's asleep in a plain futex wait for the value 2, or on a futex lock that inherits priority. Any other sleep that makes the same call, as musl's condition variables do, counts too.

Rule 19 goes by what can be seen from outside. The mutex is taken to have been let go if a sample finds that a waiter has left, or if every thread that waited throughout has woken at some time. Signals, or stopping the process, can look the same.

## Other rules
- "Far less often than chance" is at most half as often.
- A pair has "enough observations" if chance predicts 10 samples with both threads busy.
- "Near one processor" is from 0.7 to 1.4.
- Turns become "phases" when two threads don't swap back and forth within a window, which is half a second unless `--window` is given.
- A thread that's pinned to a processor of its own is "confined", so it's never blamed, even if it does share a lock.
- A lock that one thread never lets go of makes no group, since its pairs have no observations. If it's a mutex, it's still listed.
- A whole group has "stopped work" in any sample with no member busy, however brief the gap. Its sleep also isn't counted in a window in which it used under a tenth of a processor, since it's then only waking to look for work.
- The figures are "at least" if over a tenth of the group's sleep while at work was hidden. Hidden sleep never adds to the speed.
- A PID may be that of any thread, and the whole process is watched.
- The watch also ends, with a report, at SIGTERM or when the process ends, which is when its last thread does.
- A thread that calls `exec` is listed again, under the id that it takes over. That's noticed by a jump in the counters, so up to a second of its past may be counted for the main thread.
- The process's total is read at each sample. If the process ends, the last reading stands.
- The kernel rounds that total by up to 20 ms. Unless it's at least that far above the table's sum, the first line gives the table's sum, and nothing is put down to unseen threads.
- What the process uses while its threads are first being found, which takes about 0.1 s for 2,000, is in the first line but is never put down to unseen threads. The first line's count is of the threads that were found.
- The last sample is taken as `--for` runs out, however long `--every` is.
- `--window` has to be at least 10 times `--every`.
- A thread counts as busy for the pair test only if two reads in a row find it running or ready to run. Only working threads are read between the two, except in the first window.
- A thread is confined if it was ever seen to be allowed just one online processor. That's checked when it's found, at the end of each window in which it worked, once in every 10 of its busy samples, and at the end of the watch if it's then waiting for a mutex, so a briefer pinning may be missed. A CPU quota isn't confinement, but time lost to one counts as waiting.
- A thread outranks the watcher if it was ever seen to. Its priority is read whenever its processors are, and the watcher's own at the end of each window, from `/proc/self`. A thread that has inherited a real-time priority is real-time for that long, and one with a deadline ranks above every real-time priority.
- "Outranks the watcher" comes before "waits for mutex" as a thread's finding. The warning about priority comes last of the warnings, and a stuck mutex with such a waiter sets it off too.
- A thread is "seldom busy" if it was busy in fewer than 10 samples, or if it mostly waited but for under 1% of the watch.
- A window can be compared if the two threads took four turns in it, each with an eighth of the samples that its thread had to itself, or if they overlapped as much as chance predicts. Otherwise, if both were busy in it, it has a change of phase.
- A pair is in separate phases unless it has more windows that can be compared than windows with a change of phase.
- A group's time together is the windows in which at least two members were busy.
- A thread is in at most one group, and larger groups are taken first.
- Where threads sleep is only evidence, and never decides who's in a group. A lock is "likely" if every member slept on one futex, which had at least a quarter of the looks. For that alone, two futexes that are 4 bytes apart count as one, though three in a row don't. Otherwise it's "possible" if at least half of the looks found a futex, a file lock or a System V semaphore.
- A sleep is hidden until the kernel shows where it is. It's asked again after 2, 4, 8 and so on of the sleep's samples.
- A mutex that inherits priority is a futex, and both `flock` and `fcntl` locks are file locks.
- One look that finds a member on a futex is enough for the "Assumed:" line, even if that futex isn't among the three places that are listed. A System V semaphore gets no such line.
- The report names the gain from overlapping waits whenever it rounds to 0.01 or more.
- Time that a thread spends in the kernel, handing a lock over, counts as work.
- The report suggests a longer `--for` if a pair was seen too little to judge, or if the threads that were seldom busy used a tenth of a processor between them. Otherwise it suggests a longer `--window` if a thread in no group was taken to be in a separate phase from another.
- The warning that waiting for a processor may have hidden turns comes once, after any such advice. It goes by the unrounded figures behind RAN and QUEUED. A thread that's "mostly waiting for a processor" sets it off, and one that's confined or seldom busy doesn't.
- A mutex is listed if it was waited for in at least a tenth of all samples, and in at least 50. The highest average number waiting comes first, and then the lower address.
- A listed mutex is called stuck, or else names the group that has all of its waiters, or else says how many are spare.
- A wait for a mutex counts from the sample in which the kernel shows it. A waiter that spins in the kernel isn't asleep.
- A waiter that's busy at only the first of a sample's two reads still puts its mutex in use.
- A waiter "ran" in the last second if a sample in it found the thread busy, ended or with more running time, or if it was found in that second, after the watch began.
- The watch's second half goes by time. Any thread's wait in it counts toward a mutex being stuck or not, even that of a thread which is left out of the waiters.
- A waiter that wakes, and is waiting again by the next sample, may have found the mutex let go and taken again, or only had a signal. If that happens in the second half, the rule on that half doesn't make the mutex stuck. It still has no spare waiters, so long as one thread slept through the half.
- A process is ending once all of its threads have been killed or have begun to exit, however long the rest takes. A wait that ends in the two samples before that is put down to it too.
- Once the kernel has refused to show what a live thread waits for, it isn't asked again. Mutexes that were seen before that are still listed. If no thread sleeps, nothing is refused.
- For the total, a moment is a sample, and a thread is alive from the first sample after it's found until one finds that it has ended. Two mutexes share a thread even if it has ended.
- `--pairs` leaves out pairs in separate phases, and threads that were set aside.
- Each thread takes two open files. If the system's limit is too low for that, the watch fails and says so.
- A sample takes a few microseconds for each thread, and a few more for each that has just fallen asleep, so a process with thousands gets fewer samples than `--every` asks for.
- The time to write the report grows in step with the watch, however often threads are replaced. An hour of four workers takes about a second. It grows little faster than the window, and with the square of the number of threads that work in one window.
