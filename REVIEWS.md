# Reviews

## 2027-01-09, of caa7943

I read all of the program, and watched real threads on four processors. I tried overlapping and
nested mutexes, hangs, pools that are replaced for each job, watches from 1 µs to an hour, odd thread
names, `exec`, stopping the process or the watcher, 2,009 threads with few open files allowed, Java,
Python and Node, bad options, a full disk, and watching itself. Nothing panicked. I didn't try another
user's process or a CPU quota. Watches are 10 s with the default options unless they say otherwise,
and most short lengths of time vary by half either way, as in test/workload.c.

### Bugs

**1. The total says that nothing can go, below advice that six threads are spare.**

- Input: eight workers each loop like this. Lock and at once unlock a mutex of the worker's own, as
  for an inbox. Lock one shared mutex, sleep for 2 ms and unlock it. Sleep for 0.1 ms. Meanwhile the
  main thread holds each worker's own mutex in turn, for 200 ms each.
- Right: "In all, at least 6 of 9 threads can go." TICKET.md says to add up each listed mutex's spare
  waiters, which here is 6 and eight 0s, so no thread is counted twice. Two such workers finished
  5,307 jobs, where eight finished 5,356.
- Seen: no group. The shared mutex has "at least 6 of its waiters are spare". Eight more mutexes each
  have 1 waiter, and "none of its waiters was shown to be spare". The last line is "In all, nothing
  shows that any thread can go." That was so in all nine runs that listed the mutexes. In the others,
  the host was taking processor time away, and the report warned of queuing.
- NOTES.md's rule that the total leaves each mutex a waiter can be read to allow this. But its open
  question asks only about counting a thread twice, and here the report contradicts itself.

**2. The report takes far longer than NOTES.md says, if each job gets a new pool.**

- Input: every 3 s, the main thread joins its four workers and starts four more. Each computes for
  2 ms under one mutex, and then sleeps for 1 ms. It's watched with `--for 3600s`.
- Right: a report in about a second. NOTES.md says that the time grows with the square of the threads
  that worked, and is about 5 s for 14,000. That's 0.6 s for 4,785.
- Seen: the report came 43 s after the watch ended. Each doubling from 15 minutes on cost 6 to 12 times
  as much, so a night's watch would probably take hours to report. I didn't run one.

  | `--for` | Threads | Groups | Time to report |
  |-|-|-|-|
  | 450s | 601 | 138 | 0.2 s |
  | 900s | 1,201 | 236 | 0.6 s |
  | 1800s | 2,397 | 442 | 7.5 s |
  | 3600s | 4,785 | 607 | 42.8 s |

### For the owner to decide

Each of these follows the written rules, but could mislead someone who keeps only the last line.

1. **A hung program is told that threads can go, and isn't called stuck.** Eight threads share a mutex,
   and 2 s in, its holder sleeps for good. One of them had left for other work at 1 s, and still runs.
   The line is "at least 6 of 9 threads can go", with nothing on the hang. A process that's hung
   throughout gives the same line if it ends during the watch, or if the watch is 900 ms. Should those
   say "stuck"?
2. **Other hangs aren't mentioned at all.** Sixteen threads compute for 2.5 s, and then hang on one
   mutex. They were "mostly waiting for a processor", so no mutex is listed. A hang in the last tenth
   of a watch isn't listed either, unless the mutex was already waited for. The last line is that of a
   healthy program.
3. **The total can count the same slack twice.** This is NOTES.md's open question, on one mutex. With
   `workload lock 20 2000 20000`, 2 of 12 watches of 11 to 18 s found part of the pool as a group, with
   "Keep: 9 of 15", beside 7 spare waiters. The total was 11, and in the other ten it was 7. Dropping
   11 cost 24% of the jobs, and dropping 7 cost 3%. Also, sixteen threads that swap between two mutexes
   every 2 s, sleeping for 4 ms inside and 28 ms outside, got 5 + 3 = 8. Dropping 8 cost 12%.
4. **Work that's nearly all sleep doesn't count against "spare".** Eight threads compute under a mutex
   for 2 s, and then do 20 ms sleeps as their job for 2 s, and so on. The line is "at least 6 of 9",
   but two threads do a quarter as many of the sleeping jobs. If they only wait for the mutex once,
   for 2 s at startup, it's "at least 2 of 9", and dropping 2 costs a quarter.
5. **The total says "at least" without its group's "Assumed:" line.** Eight threads compute for 2 ms
   under a mutex, and rest for 10 ms in a timed wait. The line is "at least 7 of 9 threads can go", but
   one thread is six times slower. Should the last line carry that warning too?
