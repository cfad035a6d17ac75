#!/bin/sh
# Has the built program, $PROGRAM, watch real processes. It runs in an empty folder.
set -eu

subject=
trap '[ -z "$subject" ] || kill "$subject" 2> /dev/null || true' EXIT

# Starts a Python program as the process to watch, and waits until it has set itself up with the
# first argument. The second argument is then run over and over, for a minute at most.
start() {
  rm -f ready
  python3 -c "
import os, signal, subprocess, tempfile, time
signal.alarm(60)
$1
os.mkdir('ready.d'); os.symlink('ready.d', 'ready'); trip = 0
while True:
  trip += 1
  $2" < /dev/null > /dev/null 2>&1 &
  subject=$!
  until [ -e ready ]; do kill -0 "$subject"; sleep 0.05; done
  rmdir ready.d
}

# Stops that process, and checks that the watcher's exit code, $code, is the given one.
finish() {
  kill "$subject" 2> /dev/null || true
  wait "$subject" 2> /dev/null || true
  subject=
  if [ "$code" != "$1" ]; then
    echo "expected exit code $1, but got $code: $(cat out)"
    exit 1
  fi
}

# Watches that process with the given options, checks the exit code, and stops the process.
watch() {
  expected_code=$1
  shift
  code=0
  "$PROGRAM" "$subject" --every 20ms "$@" > out 2>&1 || code=$?
  finish "$expected_code"
}

expect_text() {
  grep -q -- "$1" out || { echo "expected '$1', but got: $(cat out)"; exit 1; }
}

# Waits for a watcher that's running in the background to print this.
await_text() {
  while ! grep -q -- "$1" out && kill -0 "$watcher" 2> /dev/null; do sleep 0.05; done
  expect_text "$1"
}

# Takes a file's name, a setup, a trip that adds to that file, and options. Checks that ten trips
# aren't taken for a loop of three, and that the file's growth is the last new thing.
#
# Any trip may bring other news, since a helper has other command lines and files for an instant as
# it starts. So the process waits until it has been seen, runs its trips, grows the file once more
# and stands still. That last growth moves no offset, which a later sample could find new.
expect_growth() {
  name=$1
  rm -f go
  start "$2" "
  while not os.path.exists('go'): time.sleep(0.01)
  $3
  if trip == 10: os.truncate('$name', 50000); signal.pause()"
  shift 3

  : > out
  "$PROGRAM" "$subject" --every 20ms --repeats 3 --patience 500ms "$@" >> out 2>&1 &
  watcher=$!
  await_text 'unreadable from outside'
  : > go
  news="$name reached a new greatest size, 50,000"
  await_text "$news"

  kill "$subject"
  code=0
  wait "$watcher" || code=$?
  finish 0
  tail -n 1 out | grep -q -- "$news" || { echo "expected '$news' last: $(cat out)"; exit 1; }
}

head -c 100000 /dev/zero > score.ly

# A page break that moves back and forth, with a helper, fresh temporary names and a growing log.
engraver_setup="score = open('score.ly', 'rb', 0); log = open('run.log', 'wb', 0)"
engraver_trip="
  log.write(b'moved the page break\n')
  for offset in 4096, 8192: score.seek(offset); time.sleep(0.1)
  with tempfile.NamedTemporaryFile(dir='.', suffix='.ps', buffering=0) as page:
    page.write(b'x' * 700)
    subprocess.run(['sh', '-c', 'exec sleep 0.1', page.name])"

start "$engraver_setup" "$engraver_trip"
watch 3 --log run.log --repeats 5 --for 40s
expect_text 'trapped in this loop'
expect_text 'reading .*/score.ly, offset 4,096'
expect_text 'writing .*/tmp\*.ps, offset 700, size 700'
expect_text 'running sleep 0.1'

# The same, but the log isn't marked.
start "$engraver_setup" "$engraver_trip"
watch 0 --repeats 3 --for 3s
expect_text 'is changing, and no loop has repeated 3 times'
expect_growth run.log "$engraver_setup" "$engraver_trip"

# The same steps again, but each trip adds to an output that's seldom open.
expect_growth pages.pdf "$engraver_setup; pages = open('pages.pdf', 'wb', 0)" "$engraver_trip
  pages.close()
  with open('pages.pdf', 'ab') as pages: pages.write(b'page')" --log run.log

# Streaming through a file again and again, in pieces of no fixed size.
start "import random; score = open('score.ly', 'rb', 0)" "
  score.seek(0)
  while score.read(random.randint(1, 1000)): time.sleep(0.002)"
watch 3 --repeats 5 --for 40s
expect_text 'reading .*/score.ly, offset [0-9,]* to [0-9,]*'

# Busy, with nothing to show for it.
start "" "pass"
watch 4 --for 1s
expect_text 'unreadable from outside'
expect_text 'It is using the CPU'

# Watching doesn't wake a process, move its offsets, touch its files or take from its pipe.
mkfifo pipe
start "
score = open('score.ly', 'rb', 0); score.seek(123)
pages = open('pages.pdf', 'wb', 0); pages.write(b'page')
pipe = os.open('pipe', os.O_RDWR); os.write(pipe, b'bar')" "signal.pause()"
touch -t 200101010000 score.ly pages.pdf pipe
until grep -q '^State:.S' "/proc/$subject/status"; do sleep 0.05; done
condition() {
  grep -h -e '^voluntary_ctxt' -e '^pos:' "/proc/$subject/status" "/proc/$subject/fdinfo/"*
  stat -c '%n %s %x %y %z' score.ly pages.pdf pipe
}
condition > before
code=0
"$PROGRAM" "$subject" --every 20ms --output pages.pdf --output pipe --for 500ms > out 2>&1 || code=$?
condition | diff before -
[ "$(timeout 10 head -c 3 pipe)" = bar ] || { echo "the pipe was drained"; exit 1; }
finish 4

# A file that has no name any more. Its offset stays put, so that only its size can be new.
scratch_setup="scratch = tempfile.TemporaryFile(dir='.', buffering=0)"
scratch_trip="os.pwrite(scratch.fileno(), b'x', trip); time.sleep(0.01)"
start "$scratch_setup" "$scratch_trip"
watch 0 --for 1s
expect_text '(deleted) reached a new greatest size'

# Nor does a temporary file get a name of its own if it's removed or renamed in the middle of a sample.
for change in "os.unlink(name)" "os.rename(name, 'tmp1')"; do
  start "" "
  scratch, name = tempfile.mkstemp(dir='.'); os.write(scratch, b'x')
  $change; time.sleep(0.0002); os.close(scratch)"
  watch 0 --every 2ms --repeats 1000000 --for 2s
  tail -n 1 out | grep -q -e '(deleted)' -e '/tmp\*' -e '^Nothing new' || { cat out; exit 1; }
done

# Such a file can be marked as a log, and so can files that are named through a link.
ln -s . link
start "$scratch_setup; log = open('run.log', 'wb', 0)" "log.write(b'x'); $scratch_trip"
watch 4 --for 500ms --log '(deleted)' --log 'link/*.log'
expect_text 'only its logs are changing'

# A process may start its own watcher, which isn't one of its helpers. The watcher's files and
# command would be listed with the loop.
: > out
sh -c '"$PROGRAM" $$ --every 20ms --repeats 3 --for 20s > out 2>&1 &
  until [ -s out ]; do sleep 0.1; sleep 0.11; done; wait' < /dev/null > /dev/null 2>&1
expect_text 'running sleep 0.11'
if grep -q -e '^ .*running .*--repeats' -e 'writing .*/out,' out; then cat out; exit 1; fi

# A marked log is rotated, and later removed, while the process goes on writing to it.
rm -f go
start "log = open('run.log', 'wb', 0)" "
  log.write(b'x'); time.sleep(0.01)
  if os.path.exists('go'): os.remove('go'); os.rename('run.log', 'run.log.1')"
: > out
"$PROGRAM" "$subject" --every 20ms --patience 200ms --log run.log >> out 2>&1 &
watcher=$!
await_text 'unreadable from outside'
: > go
until [ -e run.log.1 ]; do sleep 0.05; done
sleep 0.5
rm run.log.1
sleep 0.5
kill "$subject"
code=0
wait "$watcher" || code=$?
finish 0
tail -n 1 out | grep -q '^Nothing new' || { echo "the log was taken for news: $(cat out)"; exit 1; }

# The loop is in a second thread, and the main one has exited.
worker_setup="
import ctypes, threading
score = open('score.ly', 'rb', 0)
def work():
  while True:
    score.seek(4096); time.sleep(0.1); score.seek(8192); subprocess.run(['sleep', '0.1'])
worker = threading.Thread(target=work); worker.start()
with open('thread', 'w') as thread: thread.write(str(worker.native_id))"
start "$worker_setup" "ctypes.CDLL(None).pthread_exit(0)"
until grep -q '^State:.Z' "/proc/$subject/status"; do sleep 0.05; done
watch 3 --repeats 3 --for 20s
expect_text 'reading .*/score.ly, offset 4,096'

# The user gives that thread's id, as htop lists it.
start "$worker_setup" "signal.pause()"
code=0
"$PROGRAM" "$(cat thread)" --every 20ms --repeats 3 --for 20s > out 2>&1 || code=$?
expect_text "^Process $subject "
expect_text 'running sleep 0.1'
finish 3

# Helpers and files that come and go in the middle of samples, and then the process exits.
start "end = time.time() + 4" "open('score.ly').close(); subprocess.run('true'); time.time() < end or exit()"
watch 0 --repeats 1000000
expect_text 'has ended'

# A large family: 800 open files, and a hundred helpers that end when it does.
start "
files = [open('score.ly', 'rb', 0) for _ in range(800)]
helpers = [subprocess.Popen('cat', stdin=subprocess.PIPE) for _ in range(100)]" "
  for offset in 1, 2: files[0].seek(offset); time.sleep(0.3)"
watch 3 --repeats 3 --for 40s
expect_text 'running 100 of cat'
