#!/bin/sh
# Runs the built program, $PROGRAM, with real helpers and pipes, in an empty folder.
set -eu

fail() { echo "$1"; exit 1; }

# Runs a command until it succeeds, for up to 20 s.
eventually() {
  for _ in $(seq 400); do
    if "$@"; then return; fi
    sleep 0.05
  done
  fail "never became true: $*"
}

is_gone() { ! kill -0 "$(cat "$1")" 2> /dev/null; }
has_exited() { is_gone "$1" || grep -q ') Z' "/proc/$(cat "$1")/stat"; }
published() { sed -n 's/^{"event":"shape","cell":\([0-9]*\),.*/\1/p' out | sort -n | xargs; }

printf 'fragment\na\nb\nc\n' > fragments.csv
printf 'a,b\n' > links.csv
printf 'pre,post\na,b\n' > contacts.csv

cat > slow_for_4 <<'END'
#!/bin/sh
if [ "$1" = 4 ]; then
  sleep 60 &
  echo $! > pid.new && mv pid.new pid
  wait
fi
cat
END
printf '#!/bin/sh\nsleep 0.2\nseq 100000\n' > large
chmod +x slow_for_4 large
mkfifo edits

echo "retiring a cell stops its helper, and what that started"
"$PROGRAM" . --helper ./slow_for_4 --settle 0s < edits > out &
exec 3> edits
echo 'join a b' >&3
eventually test -f pid
echo 'join b c' >&3
eventually is_gone pid
eventually grep -q '"shape":"a\\nb\\nc\\n"' out
exec 3>&-
wait $!
[ "$(published)" = 5 ] || fail "published: $(published)"

echo "so does SIGTERM"
rm pid
"$PROGRAM" . --helper ./slow_for_4 --settle 0s < edits > out &
exec 3> edits
echo 'join a b' >&3
eventually test -f pid
kill -TERM $!
code=0
wait $! || code=$?
exec 3>&-
[ $code = 143 ] || fail "exit code: $code"
is_gone pid || fail "the helper's child is still running"

echo "a helper that ignores SIGTERM is killed, even while edits pour in"
rm pid
cat > stubborn_for_4 <<'END'
#!/bin/sh
if [ "$1" = 4 ]; then
  trap '' TERM
  echo $$ > pid.new && mv pid.new pid
  exec sleep 60
fi
cat
END
chmod +x stubborn_for_4
"$PROGRAM" . --helper ./stubborn_for_4 --settle 0s < edits > /dev/null &
follower=$!
exec 3> edits
echo 'join a b' >&3
eventually test -f pid
timeout 30 yes 'join b c' >&3 &
eventually is_gone pid
kill $!
wait $! 2> /dev/null || true
kill -TERM $follower
code=0
wait $follower || code=$?
exec 3>&-
[ $code = 143 ] || fail "exit code: $code"

echo "an edit that's waiting is applied before an answer that's waiting"
rm pid
cat > held_for_4 <<'END'
#!/bin/sh
cat
if [ "$1" = 4 ]; then
  echo $$ > pid.new && mv pid.new pid
  for _ in $(seq 400); do [ -f go ] || sleep 0.05; done
fi
END
chmod +x held_for_4
"$PROGRAM" . --helper ./held_for_4 --settle 0s < edits > out &
exec 3> edits
echo 'join a b' >&3
eventually test -f pid
kill -STOP $!
touch go
eventually has_exited pid
echo 'join b c' >&3
kill -CONT $!
exec 3>&-
wait $!
[ "$(published)" = 5 ] || fail "published: $(published)"

echo "a helper that leaves a process running has failed, and its errors are passed on"
printf '#!/bin/sh\ncat\necho oops >&2\nsleep 60 &\necho $! > pid\n' > untidy
chmod +x untidy
code=0
echo 'join a b' | "$PROGRAM" . --helper ./untidy --attempts 1 > out 2> err || code=$?
[ $code = 1 ] || fail "exit code: $code"
grep -q '"cell":4,"reason":"the helper left a process running"' out
grep -q '^oops$' err
eventually is_gone pid

echo "a helper may use Python's multiprocessing, whose tracker exits just after it"
cat > pooled <<'END'
#!/usr/bin/env python3
import multiprocessing, sys
if __name__ == "__main__":
    with multiprocessing.get_context("spawn").Pool(2) as pool:
        print(*pool.map(str.upper, sys.stdin.read().split()))
END
chmod +x pooled
echo 'join a b' | "$PROGRAM" . --helper ./pooled --attempts 1 > out || fail "$(tail -n 1 out)"
grep -q '"shape":"A B\\n"' out

# Runs a helper that answers and exits, but leaves the command $1 behind.
leaving() {
  printf '#!/bin/sh\ncat\n%s &\necho $! > pid\n' "$1" > leaver
  chmod +x leaver
  echo 'join a b' | "$PROGRAM" . --helper ./leaver --attempts 1 > out 2> err
}

echo "whatever a helper leaves behind may finish soon after it, but doesn't outlive the answer"
for how in 'sleep' 'setsid sleep' '> /dev/null 2>&1 sleep' '> /dev/null 2>&1 setsid sleep'; do
  leaving "$how 0.3" || fail "$how 0.3: $(tail -n 1 out)"
  [ "$(published)" = 4 ] && is_gone pid || fail "$how 0.3: published: $(published)"
  ! leaving "$how 60" || fail "$how 60: published: $(published)"
  grep -q 'left a process running' out && is_gone pid || fail "$how 60: $(tail -n 1 out)"
done

echo "a backlog is applied before any shape is requested"
awk 'BEGIN { for (i = 0; i < 100000; i++) print "join a b\ncut a b" }' > backlog
printf '#!/bin/sh\necho "$1" | tee -a requested\n' > noting
chmod +x noting
"$PROGRAM" . --helper ./noting --settle 0s < backlog > out
[ "$(sort requested | xargs)" = "300002 300003" ] || fail "requested: $(xargs < requested)"

echo "a slow reader doesn't make helpers run out of time"
printf 'join a b\ncut a b\n' | "$PROGRAM" . --helper ./large --timeout 3s --attempts 1 | (sleep 4; cat) > out
[ "$(published)" = "5 6" ] || fail "published: $(published)"

echo "a helper that's missing stops the run"
code=0
echo 'join a b' | "$PROGRAM" . --helper ./missing > out 2> err || code=$?
[ $code = 2 ] || fail "exit code: $code"
grep -q "can't run ./missing" err

# Runs the helper $1 with the state $2, which has to be refused before anything is done.
is_refused() {
  for log in '' 'join a b'; do
    code=0
    echo "$log" | "$PROGRAM" . --helper "$1" --state "$2" > out 2> err || code=$?
    [ $code = 2 ] && [ ! -s out ] && [ ! -e "$2/journal" ] || fail "$1 with $2: exit code $code"
    grep -qF "can't run $1:" err
  done
}

echo "a helper that can't be run is refused at the start, however it's named"
mkdir -p state/bin
cp noting state/bin/inside
cp noting state/mesh
cat noting > not_executable
ln -s state/mesh link_to_inside
ln -s state link_to_state
ln -s missing dangling
ln -s loop loop
for helper in missing not_executable state dangling loop noting/below \
    state/mesh state/bin/inside link_to_inside link_to_state/mesh; do
  is_refused "./$helper" state
  is_refused "$PWD/$helper" link_to_state
done
is_refused state/mesh state
is_refused ./noting .
is_refused '' state
(PATH="$PWD/state/bin:$PATH"; is_refused inside state)
is_refused no-such-helper unmade
[ ! -e unmade ] || fail "the state's folder was made"

echo "one that turns out unusable later stops the run then"
printf '#!/bin/sh\nrm "$0"\ncat\n' > state_sibling
chmod +x state_sibling
code=0
printf 'want 1\nwant 2\n' |
  "$PROGRAM" . --helper ./state_sibling --jobs 1 --state state > out 2> err || code=$?
[ $code = 2 ] && [ "$(published)" = 1 ] || fail "exit code: $code, published: $(published)"
grep -q "can't run ./state_sibling" err

echo "following a log as README.md advises doesn't resend it when it's replaced by a copy"
advice=$(sed -n 's/^To follow a log .* pipe in `\([^`]*\)`.*/\1/p' "$(dirname "$0")/../README.md")
printf 'join a b\n' > LOG
timeout 60 $advice > edits &
sender=$!
"$PROGRAM" . --helper echo --settle 0s --state kept < edits > out &
eventually grep -q '"shape":"4' out
printf 'cut a b\n' >> LOG
eventually grep -q '"shape":"6' out
cp LOG copy && mv copy LOG
sleep 3
kill $sender
wait $!
[ "$(published)" = "4 5 6" ] || fail "published: $(published)"
"$PROGRAM" . --helper echo --state kept < LOG > out
[ "$(cat out)" = '{"event":"resumed","line":2,"owed":[]}' ] || fail "$(cat out)"

echo "a table may be a link to a file that's kept elsewhere"
mkdir session
cp fragments.csv links.csv session
ln -s ../contacts.csv session/contacts.csv
echo 'join a b' | "$PROGRAM" session --helper ./noting > out
grep -q '"outputs":\[{"cell":4,"contacts":1}\]' out

echo "the tables mean the same however they're reached"
echo 'join a b' | "$PROGRAM" . --helper ./noting > expected
ln -s session shortcut
for table in fragments.csv links.csv contacts.csv; do
  for target in "$PWD/$table" "../$table"; do
    rm session/*
    cp ./*.csv session
    ln -sf "$target" "session/$table"
    for folder in session session/ shortcut "$PWD/session"; do
      echo 'join a b' | "$PROGRAM" --helper ./noting "$folder" > out || fail "$folder, $target"
      cmp expected out
    done
  done
done
