#!/usr/bin/env python3
"""Checks what comes first when edits, answers or output are waiting in real files and pipes."""
import signal, time
from subprocess import DEVNULL, PIPE
from harness import NOTE_PID, follower, is_gone, read, send, shapes_in, start
from harness import wait_for_file, wait_until, write, write_helper, write_tables

write_tables("abc")

print("an edit that's waiting is applied before an answer that's waiting")
write_helper(f"""
cat
if [ $1 = 4 ]; then
  {NOTE_PID}
  for _ in $(seq 400); do [ -f go ] || sleep 0.05; done
fi
""")
with follower() as process:
    send(process, "join a b\n")
    wait_for_file("pid", 20)
    pid = int(read("pid"))
    process.send_signal(signal.SIGSTOP)
    write("go", "")
    wait_until("the helper exits", lambda: is_gone(pid) or ") Z" in read(f"/proc/{pid}/stat"), 20)
    send(process, "join b c\n")
    process.send_signal(signal.SIGCONT)
    output, _ = process.communicate()
    assert process.returncode == 0 and shapes_in(output) == [(5, "a\nb\nc\n")], output

print("a backlog is applied before any shape is requested")
write("backlog", "join a b\ncut a b\n" * 100_000)
write_helper("echo $1 | tee -a requested")
assert start(". --helper ./helper --settle 0s", stdin=open("backlog"), stdout=DEVNULL).wait() == 0
assert sorted(read("requested").split()) == ["300002", "300003"]

print("a slow reader doesn't make helpers run out of time")
write_helper("sleep 0.2; seq 100000")
with start(". --helper ./helper --timeout 3s --attempts 1", stdin=PIPE, stdout=PIPE) as process:
    send(process, "join a b\ncut a b\n")
    process.stdin.close()
    time.sleep(4)
    assert [cell for cell, _ in shapes_in(process.stdout.read())] == [5, 6]
