# Reviews

## 2027-01-09, of caa7943

I read all of the program, and watched real threads on four processors. I tried overlapping and
nested mutexes, hangs, pools that are replaced for each job, watches from 1 µs to an hour, odd thread
names, `exec`, stopping the process or the watcher, 2,009 threads with few open files allowed, Java,
Python and Node, bad options, a full disk, and watching itself. Nothing panicked. I didn't try another
user's process or a CPU quota. Watches are 10 s with the default options unless they say otherwise,
and most short lengths of time vary by half either way, as in test/workload.c.

### Bugs

**1. The total says that nothing can go, below advice that six threads are spare.**

- Input: eight workers each loop like this. Lock and at once unlock a mutex of the worker's own, as
  for an inbox. Lock one shared mutex, sleep for 2 ms and unlock it. Sleep for 0.1 ms. Meanwhile the
  main thread holds each worker's own mutex in turn, for 200 ms each.
- Right: "In all, at least 6 of 9 threads can go." TICKET.md says to add up each listed mutex's spare
  waiters, which here is 6 and eight 0s, so no thread is counted twice. Two such workers finished
  5,307 jobs, where eight finished 5,356.
- Seen: no group. The shared mutex has "at least 6 of its waiters are spare". Eight more mutexes each
  have 1 waiter, and "none of its waiters was shown to be spare". The last line is "In all, nothing
  shows that any thread can go." That was so in all nine runs that listed the mutexes. In the others,
  the host was taking processor time away, and the report warned of queuing.
- NOTES.md's rule that the total leaves each mutex a waiter can be read to allow this. But its open
  question asks only about counting a thread twice, and here the report contradicts itself.

**2. The report takes far longer than NOTES.md says, if each job gets a new pool.**

- Input: every 3 s, the main thread joins its four workers and starts four more. Each computes for
  2 ms under one mutex, and then sleeps for 1 ms. It's watched with `--for 3600s`.
- Right: a report in about a second. NOTES.md says that the time grows with the square of the threads
  that worked, and is about 5 s for 14,000. That's 0.6 s for 4,785.
- Seen: the report came 43 s after the watch ended. Each doubling from 15 minutes on cost 6 to 12 times
  as much, so a night's watch would probably take hours to report. I didn't run one.

  | `--for` | Threads | Groups | Time to report |
  |-|-|-|-|
  | 450s | 601 | 138 | 0.2 s |
  | 900s | 1,201 | 236 | 0.6 s |
  | 1800s | 2,397 | 442 | 7.5 s |
  | 3600s | 4,785 | 607 | 42.8 s |

### For the owner to decide

Each of these follows the written rules, but could mislead someone who keeps only the last line.

1. **A hung program is told that threads can go, and isn't called stuck.** Eight threads share a mutex,
   and 2 s in, its holder sleeps for good. One of them had left for other work at 1 s, and still runs.
   The line is "at least 6 of 9 threads can go", with nothing on the hang. A process that's hung
   throughout gives the same line if it ends during the watch, or if the watch is 900 ms. Should those
   say "stuck"?
2. **Other hangs aren't mentioned at all.** Sixteen threads compute for 2.5 s, and then hang on one
   mutex. They were "mostly waiting for a processor", so no mutex is listed. A hang in the last tenth
   of a watch isn't listed either, unless the mutex was already waited for. The last line is that of a
   healthy program.
3. **The total can count the same slack twice.** This is NOTES.md's open question, on one mutex. With
   `workload lock 20 2000 20000`, 2 of 12 watches of 11 to 18 s found part of the pool as a group, with
   "Keep: 9 of 15", beside 7 spare waiters. The total was 11, and in the other ten it was 7. Dropping
   11 cost 24% of the jobs, and dropping 7 cost 3%. Also, sixteen threads that swap between two mutexes
   every 2 s, sleeping for 4 ms inside and 28 ms outside, got 5 + 3 = 8. Dropping 8 cost 12%.
4. **Work that's nearly all sleep doesn't count against "spare".** Eight threads compute under a mutex
   for 2 s, and then do 20 ms sleeps as their job for 2 s, and so on. The line is "at least 6 of 9",
   but two threads do a quarter as many of the sleeping jobs. If they only wait for the mutex once,
   for 2 s at startup, it's "at least 2 of 9", and dropping 2 costs a quarter.
5. **The total says "at least" without its group's "Assumed:" line.** Eight threads compute for 2 ms
   under a mutex, and rest for 10 ms in a timed wait. The line is "at least 7 of 9 threads can go", but
   one thread is six times slower. Should the last line carry that warning too?

## 2027-01-09, of 598044e

I read all of the program, and tried what the last review didn't: real-time and niced threads, a
niced watcher, two processors, threads on a fixed period, barriers, a read-write lock, a pool that
takes its jobs under a mutex, Go and Rust, long and tiny windows, 48 threads on a mutex, half a million
short threads, 600 processes killed as the watch began, closed output, and having no right to debug.
Nothing panicked. Half an hour of README.md's example took 73 MB. I didn't try another user's process
or a CPU quota. Watches and lengths of time are as in the last review.

### Bugs

**1. Threads with a higher priority than the watcher get false groups and false spare waiters.** There's
no warning, and README.md gives no such limit. Audio threads often run at real-time priority.

- Input A, on two processors: two threads that share nothing.

      taskset -c 0,1 chrt -f 10 tmp/workload free 2 5000 5000 &
      taskset -c 0,1 tmp/main $!

- Right: no group, as without `chrt`. They're busy together about a quarter of the time, so NOTES.md's
  rule 4 rules it out.
- Seen, in 5 of 5 runs: "2 threads appear to take turns", "busy together 0 times, where chance predicts
  421" or so, and a chance of "1 in 1,000,000,000". One run each with `nice -n -20` in place of `chrt`,
  and with only the watcher under `chrt -i 0`, gave the group too.
- With four such threads that compute for 5 ms and rest for 15 ms in timed waits of their own, 3 of 3
  runs ended "at least 2 of 5 threads can go". Dropping 2 halved the jobs.
- Input B, on all four processors: four threads under `chrt -f 10` or `chrt -r 10` do 2 ms jobs. For
  100 ms they do them under one mutex, with 0.1 ms of sleep between. For the next 100 ms they compute
  with no lock or sleep, and so on.
- Right: what it says without `chrt`. The mutex is waited for "in 50% of the samples", and "nothing
  shows that any thread can go". All four run at once for half of the time.
- Seen, in 3 of 3 runs: "in 100% of the samples", "at least 2 of its waiters are spare", and "In all, at
  least 2 of 5 threads can go." Two threads did 8,050 jobs, where four did about 13,000. The table also
  has BUSY 27% beside RAN 62%, which can't both be true.
- With the watcher under `chrt -f 20`, both cases of four threads were reported rightly.

**2. With a long `--window`, the report on eight threads takes a minute.**

- Input: eight threads each compute for 2 s under one mutex, and then sleep for 1 ms. With `--for 480s
  --window 2m`, the report finds no group, and suggests a longer `--for` and `--window`. So it's watched
  again with `--for 1800s --window 10m`.
- Right: a report in about a second. Eight threads with 2 ms turns and the default window took 0.9 s
  for as many samples. NOTES.md names only the number of threads as a cause of slow reports.
- Seen: the right report, 60 s after the watch ended. The shorter watch's took 5 s.

### For the owner to decide

These follow the written rules, or one reading of them.

1. **A healthy idle pool is called stuck.** Eight workers each lock a mutex, read a job from a pipe and
   unlock it, as servers do around `accept`. With no jobs, the last line ends "1 mutex is stuck." With
   five jobs a second, it's "at least 7 of 9 threads can go". NOTES.md's rule 15 says that "an idle
   pool is never blamed". Should it say less, or the program do more?
2. **Threads that only share a period are reported as taking turns.** Four threads share nothing, and
   each computes for 4 ms in every 10 ms, from a random start. All 12 runs had a group of two. Where they
   rested in timed waits, 5 of 6 ended "at least 1 of 5 threads can go". README.md doesn't give this limit.
3. **A parallel step after a serial one is taken for a lock.** One thread computes for 10 ms, then three
   others do for 10 ms at once, with barriers between. The first and one of the three are a group, with
   "Lock: likely", and "at least 1 of 5 threads can go". With two workers, a third fewer jobs were done.
4. **Sleep that all the threads do at once is left out, in spite of rule 8.** Eight threads each compute
   for 10 ms under a mutex, meet at a barrier, and sleep for 16 ms as part of the job. The report has
   "1.55 times as fast" and "Keep: 2 of 8". They're really 2.3 times as fast as one, and two threads did
   36% fewer jobs. NOTES.md takes every gap with no member busy for stopped work.
5. **Two more hangs aren't called stuck.** If a mutex is never let go, and a new thread comes to wait for
   it every 0.5 s, as for each request, the line is "at least 5 of 24 threads can go". And if the process
   is allowed only one processor, its waiters are just "seldom busy", and no mutex is listed.
