# Eight threads each wait 6 ms for another process to answer on a socket, and then compute for
# 1.2 ms under the interpreter's lock. Both are averages. It ends by itself after a minute.
import contextlib, os, random, socket, threading, time


def vary(seconds):
    return seconds * random.uniform(0.5, 1.5)


def answer(line):
    with contextlib.suppress(ConnectionError):
        while line.recv(1):
            time.sleep(vary(0.006))
            line.send(b".")


def work(line):
    while line.send(b"?") and line.recv(1):
        end = time.thread_time() + vary(0.0012)
        while time.thread_time() < end:
            pass


near, far = zip(*(socket.socketpair() for _ in range(8)))
is_server = os.fork() == 0
for line in near if is_server else far:
    line.close()
for line in far if is_server else near:
    threading.Thread(target=answer if is_server else work, args=(line,), daemon=not is_server).start()
if not is_server:
    time.sleep(60)
