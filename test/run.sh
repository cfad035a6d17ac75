#!/bin/sh
# Has the built program, $PROGRAM, watch real processes. It runs in an empty folder.
set -eu

subject=
trap '[ -z "$subject" ] || kill "$subject" 2> /dev/null || true' EXIT

# Starts a Python program as the process to watch, and waits until it has set itself up with the
# first argument. The second argument is then run over and over, for a minute at most.
start() {
  rm -f ready
  python3 -c "
import os, signal, subprocess, tempfile, time
signal.alarm(60)
$1
os.mkdir('ready.d'); os.symlink('ready.d', 'ready'); lap = 0
while True:
  lap += 1
  $2" < /dev/null > /dev/null 2>&1 &
  subject=$!
  until [ -e ready ]; do kill -0 "$subject"; sleep 0.05; done
  rmdir ready.d
}

# Watches that process with the given options, checks the exit code, and stops the process.
watch() {
  expected_code=$1
  shift
  code=0
  "$PROGRAM" "$subject" --every 20ms "$@" > out 2>&1 || code=$?
  kill "$subject" 2> /dev/null || true
  wait "$subject" 2> /dev/null || true
  subject=
  if [ "$code" != "$expected_code" ]; then
    echo "expected exit code $expected_code, but got $code: $(cat out)"
    exit 1
  fi
}

expect_text() {
  grep -q -- "$1" out || { echo "expected '$1', but got: $(cat out)"; exit 1; }
}

head -c 100000 /dev/zero > score.ly

# A page break that moves back and forth, with a helper, fresh temporary names and a growing log.
engraver_setup="score = open('score.ly', 'rb', 0); log = open('run.log', 'wb', 0)"
engraver_lap="
  log.write(b'moved the page break\n')
  for offset in 4096, 8192: score.seek(offset); time.sleep(0.1)
  with tempfile.NamedTemporaryFile(dir='.', suffix='.ps', buffering=0) as page:
    page.write(b'x' * 700)
    subprocess.run(['sh', '-c', 'exec sleep 0.1', page.name])"

start "$engraver_setup" "$engraver_lap"
watch 3 --log run.log --repeats 5 --for 40s
expect_text 'trapped in this loop'
expect_text 'reading .*/score.ly, offset 4,096'
expect_text 'writing .*/tmp\*.ps, offset 700, size 700'
expect_text 'running sleep 0.1'

# The same, but the log isn't marked.
start "$engraver_setup" "$engraver_lap"
watch 0 --repeats 3 --for 3s
expect_text 'run.log reached a new greatest size'

# The same steps again, but each lap adds to an output that's seldom open.
start "$engraver_setup; pages = open('pages.pdf', 'wb', 0)" "$engraver_lap
  pages.close()
  with open('pages.pdf', 'ab') as pages: pages.write(b'page')"
watch 0 --log run.log --repeats 3 --for 3s
expect_text 'pages.pdf reached a new greatest size'

# Streaming through a file again and again, in pieces of no fixed size.
start "import random; score = open('score.ly', 'rb', 0)" "
  score.seek(0)
  while score.read(random.randint(1, 1000)): time.sleep(0.002)"
watch 3 --repeats 5 --for 40s
expect_text 'reading .*/score.ly, offset [0-9,]* to [0-9,]*'

# Busy, with nothing to show for it.
start "" "pass"
watch 4 --for 1s
expect_text 'unreadable from outside'
expect_text 'It is using the CPU'

# A file that has no name any more.
start "scratch = tempfile.TemporaryFile(dir='.', buffering=0)" "scratch.write(b'x'); time.sleep(0.01)"
watch 0 --for 1s
expect_text '(deleted) reached a new greatest size'

# Helpers and files that come and go in the middle of samples, and then the process exits.
start "end = time.time() + 4" "open('score.ly').close(); subprocess.run('true'); time.time() < end or exit()"
watch 0 --repeats 1000000
expect_text 'has ended'

# A large family: 800 open files, and a hundred helpers that end when it does.
start "
files = [open('score.ly', 'rb', 0) for _ in range(800)]
helpers = [subprocess.Popen('cat', stdin=subprocess.PIPE) for _ in range(100)]" "
  for offset in 1, 2: files[0].seek(offset); time.sleep(0.3)"
watch 3 --repeats 3 --for 40s
expect_text 'running 100 of cat'
