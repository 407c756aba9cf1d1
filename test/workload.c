// workload KIND THREADS WORK_US REST_US
//
// Starts threads whose behavior is known, for test/run.sh to watch. Each repeats WORK_US of
// computation and REST_US of sleep, on average, and the process ends by itself after a minute.
//
//   lock       they work while holding one mutex
//   two-locks  the even threads share one mutex, and the odd threads another
//   file-lock  like lock, but it's a flock, which each takes through its own open file
//   range-lock like file-lock, but through fcntl
//   semaphore  like lock, but it's a System V semaphore
//   inherit    like lock, but the mutex inherits priority, so its waiters sleep elsewhere
//   timed      like lock, but each rests in a timed wait on a condition variable of its own
//   free-timed like timed, but they share nothing
//   pause      like lock, but they all sleep from 3.8 s to 6.8 s after the start
//   doze       like pause, but from 3.8 s to 5.3 s, and they keep waking to check the time
//   part       like lock, but they compute for REST_US outside the mutex, and never sleep
//   crowded    like lock, but the last two compute all the time, and share nothing
//   tight      like lock, but each takes the mutex again at once
//   batches    like lock, but they all sleep in every other 2 s
//   mixed      like lock, but in every other 2 s they compute without the mutex
//   bursts     like lock, but in every other 100 ms they compute with no mutex and no sleep
//   nap        like lock, but each also sleeps for WORK_US while holding it, and the last third
//              have a mutex of their own
//   nap-pi     like nap, but both mutexes inherit priority
//   replaced   like lock, but the main thread joins them and starts as many more every 3 s
//   inboxes    each locks and unlocks a mutex of its own, and then sleeps for WORK_US under a shared
//              one. The main thread holds each one's own in turn, for 200 ms
//   hang       like lock, but its holder sleeps for good from 4.3 s after the start
//   leaver     like tight, but the first leaves for other work at 1.3 s, and the holder sleeps for
//              good from 2.3 s
//   held       like lock, but the main thread never lets go of the mutex. It ends the process after
//              REST_US
//   arrivals   like held, but the main thread starts another each REST_US instead
//   deadlock   two threads each hold the mutex that the other wants
//   private    like lock, but only a user who may debug any process may debug this one
//   pool       they wait on a condition variable, and the main thread hands out a job each REST_US
//   pinned     like lock, on one processor
//   one-busy   the first is free, and the rest sleep for good
//   free       they share nothing
//   phases     each works alone for 400 ms, while the others keep waking to check the time
//   churn      each keeps starting a thread that works once, and waiting for it to end
//   children   like churn, but with child processes
//   relay      each works once, starts the next and ends, and the main thread has ended too
#define _GNU_SOURCE
#include <fcntl.h>
#include <pthread.h>
#include <sched.h>
#include <signal.h>
#include <stdlib.h>
#include <string.h>
#include <sys/file.h>
#include <sys/prctl.h>
#include <sys/sem.h>
#include <sys/wait.h>
#include <time.h>
#include <unistd.h>

static const char *kind;
static long threads, work_us, rest_us, start_us;
static pthread_mutex_t locks[2] = {PTHREAD_MUTEX_INITIALIZER, PTHREAD_MUTEX_INITIALIZER};
static pthread_mutex_t inboxes[64];
static pthread_cond_t has_jobs = PTHREAD_COND_INITIALIZER;
static long jobs;
static int semaphore;

static int is(const char *name) { return strcmp(kind, name) == 0; }

static long micros(clockid_t clock) {
  struct timespec now;
  clock_gettime(clock, &now);
  return now.tv_sec * 1000000 + now.tv_nsec / 1000;
}

static void compute(long us) {
  long end = micros(CLOCK_THREAD_CPUTIME_ID) + us;
  while (micros(CLOCK_THREAD_CPUTIME_ID) < end) {
    for (volatile int i = 0; i < 500; i++) {}
  }
}

static long age_us(void) { return micros(CLOCK_MONOTONIC) - start_us; }

static long vary(long us, unsigned *seed) { return us / 2 + rand_r(seed) % (us + 1); }

static void take_job(void) {
  pthread_mutex_lock(&locks[0]);
  while (jobs == 0) pthread_cond_wait(&has_jobs, &locks[0]);
  jobs--;
  pthread_mutex_unlock(&locks[0]);
}

static void hand_out_jobs(void) {
  for (unsigned seed = 1; age_us() < 60000000; usleep(vary(rest_us, &seed))) {
    pthread_mutex_lock(&locks[0]);
    jobs++;
    pthread_mutex_unlock(&locks[0]);
    pthread_cond_signal(&has_jobs);
  }
  exit(0);
}

static void hold_inboxes(void) {
  for (long turn = 0; age_us() < 60000000; turn++) {
    pthread_mutex_lock(&inboxes[turn % threads]);
    usleep(200000);
    pthread_mutex_unlock(&inboxes[turn % threads]);
  }
  exit(0);
}

static void lock_range(int file, short type) {
  fcntl(file, F_OFD_SETLKW, &(struct flock){.l_type = type});
}

static void add_to_semaphore(short amount) {
  semop(semaphore, &(struct sembuf){.sem_op = amount}, 1);
}

// A System V semaphore would outlive the process.
static void remove_semaphore_and_exit(int unused) {
  semctl(semaphore, 0, IPC_RMID);
  _exit(0);
}

static void rest_in_timed_wait(long us) {
  pthread_mutex_t mutex = PTHREAD_MUTEX_INITIALIZER;
  pthread_cond_t never = PTHREAD_COND_INITIALIZER;
  long end = micros(CLOCK_REALTIME) + us;
  pthread_mutex_lock(&mutex);
  pthread_cond_timedwait(&never, &mutex, &(struct timespec){end / 1000000, end % 1000000 * 1000});
  pthread_mutex_unlock(&mutex);
}

static void *brief(void *us) {
  compute((long)us);
  return NULL;
}

static void *relay(void *unused) {
  pthread_t next;
  pthread_detach(pthread_self());
  compute(work_us);
  if (age_us() < 60000000) pthread_create(&next, NULL, relay, NULL);
  return NULL;
}

static void *worker(void *argument) {
  long number = (long)argument;
  unsigned seed = number * 7919 + 1;
  int naps = is("nap") || is("nap-pi"), hangs = is("hang");
  pthread_mutex_t *lock = &locks[is("two-locks") ? number % 2 : naps && number * 3 >= threads * 2];
  int file = is("file-lock") || is("range-lock") ? open("lock", O_RDWR | O_CREAT, 0600) : -1;
  pthread_setname_np(pthread_self(), "worker");
  while (is("one-busy") && number > 0) pause();
  while (is("crowded") && number >= threads - 2) compute(work_us);
  if (is("deadlock")) {
    pthread_mutex_lock(&locks[number]);
    usleep(100000);
    pthread_mutex_lock(&locks[1 - number]);
  }
  if (is("tight") || is("leaver")) {
    for (;;) {
      while (is("leaver") && number == 0 && age_us() > 1300000) compute(work_us);
      pthread_mutex_lock(lock);
      compute(vary(work_us, &seed));
      while (is("leaver") && age_us() > 2300000) pause();
      pthread_mutex_unlock(lock);
    }
  }
  for (long born = age_us(); !is("replaced") || age_us() < born + 3000000;) {
    long work = vary(work_us, &seed), rest = vary(rest_us, &seed);
    long into_cycle = is("batches") || is("mixed") ? age_us() % 4000000 : 0;
    if (is("batches") && into_cycle >= 2000000) usleep(4000000 - into_cycle);
    if (is("pause") && age_us() > 3800000 && age_us() < 6799000) usleep(6800000 - age_us());
    while (is("doze") && age_us() > 3800000 && age_us() < 5300000) usleep(1000);
    if (is("bursts") && age_us() / 100000 % 2) {
      compute(work);
      continue;
    } else if (is("free") || is("free-timed") || is("one-busy") ||
               (is("mixed") && into_cycle >= 2000000)) {
      compute(work);
    } else if (is("pool")) {
      take_job();
      compute(work);
      continue;
    } else if (is("inboxes")) {
      pthread_mutex_lock(&inboxes[number]);
      pthread_mutex_unlock(&inboxes[number]);
      pthread_mutex_lock(lock);
      usleep(work);
      pthread_mutex_unlock(lock);
    } else if (is("phases")) {
      while (micros(CLOCK_MONOTONIC) / 400000 % threads == number) compute(work);
    } else if (is("churn")) {
      pthread_t child;
      if (pthread_create(&child, NULL, brief, (void *)work) == 0) pthread_join(child, NULL);
    } else if (is("children")) {
      if (fork() == 0) {
        compute(work);
        _exit(0);
      }
      wait(NULL);
    } else if (is("file-lock")) {
      flock(file, LOCK_EX);
      compute(work);
      flock(file, LOCK_UN);
    } else if (is("range-lock")) {
      lock_range(file, F_WRLCK);
      compute(work);
      lock_range(file, F_UNLCK);
    } else if (is("semaphore")) {
      add_to_semaphore(-1);
      compute(work);
      add_to_semaphore(1);
    } else {
      pthread_mutex_lock(lock);
      compute(work);
      if (naps) usleep(vary(work_us, &seed));
      while (hangs && age_us() > 4300000) pause();
      pthread_mutex_unlock(lock);
    }
    if (is("part")) compute(rest);
    else if (is("timed") || is("free-timed")) rest_in_timed_wait(rest);
    else if (rest > 0) usleep(rest);
  }
  return NULL;
}

static void replace_workers(void) {
  pthread_t pool[threads];
  while (age_us() < 60000000) {
    for (long at = 0; at < threads; at++) pthread_create(&pool[at], NULL, worker, (void *)at);
    for (long at = 0; at < threads; at++) pthread_join(pool[at], NULL);
  }
  exit(0);
}

int main(int count, char **arguments) {
  if (count != 5) return 2;
  kind = arguments[1];
  threads = atol(arguments[2]);
  work_us = atol(arguments[3]);
  rest_us = atol(arguments[4]);
  start_us = micros(CLOCK_MONOTONIC);
  if (is("private") && prctl(PR_SET_DUMPABLE, 0) != 0) return 1;
  if (is("inherit") || is("nap-pi")) {
    pthread_mutexattr_t attributes;
    pthread_mutexattr_init(&attributes);
    pthread_mutexattr_setprotocol(&attributes, PTHREAD_PRIO_INHERIT);
    pthread_mutex_init(&locks[0], &attributes);
    pthread_mutex_init(&locks[1], &attributes);
  }
  if (is("semaphore")) {
    semaphore = semget(IPC_PRIVATE, 1, 0600);
    if (semaphore < 0) return 1;
    signal(SIGINT, remove_semaphore_and_exit);
    signal(SIGTERM, remove_semaphore_and_exit);
    add_to_semaphore(1);
  }
  if (is("pinned")) {
    cpu_set_t one;
    CPU_ZERO(&one);
    CPU_SET(sched_getcpu(), &one);
    if (sched_setaffinity(0, sizeof one, &one) != 0) return 1;
  }
  if (is("replaced")) replace_workers();
  if (is("held") || is("arrivals")) pthread_mutex_lock(&locks[0]);
  for (long number = 0; number < threads || (is("arrivals") && age_us() < 60000000); number++) {
    pthread_t thread;
    if (number >= threads) usleep(rest_us);
    if (pthread_create(&thread, NULL, is("relay") ? relay : worker, (void *)number) != 0) return 1;
  }
  if (is("relay")) pthread_exit(NULL);
  if (is("held")) return usleep(rest_us);
  if (is("inboxes")) hold_inboxes();
  if (is("pool")) hand_out_jobs();
  sleep(60);
  if (is("semaphore")) remove_semaphore_and_exit(0);
}
