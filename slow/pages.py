#!/usr/bin/env python3
# Has the built program, $PROGRAM, watch jobs that rewrite 300 pages for ever. It takes four minutes.
import concurrent.futures, os, re, subprocess, sys, tempfile, time

JOB = """
import itertools, os, signal, sys, time
signal.alarm(500)
score = open('score.ly', 'rb', 0)
time.sleep(1)
for trip in itertools.count(1):
  for page in range(300):
    with open(f'out/page-{page}.pdf', 'wb', 0) as file:
      file.write(b'x' * (900 + (page == 0) * int(sys.argv[1]) * trip))
      time.sleep(0.1)
  os.mkdir(f'trips/{trip}')
"""

# Page 0 gains this many bytes in each trip.
def check(gain, option):
    with tempfile.TemporaryDirectory() as top:
        # The path mustn't look temporary, or closed pages wouldn't be part of a state.
        folder = os.path.realpath(top)
        for name in 'out', 'trips': os.mkdir(f'{folder}/{name}')
        for name, text in ('score.ly', ''), ('job.py', JOB):
            with open(f'{folder}/{name}', 'w') as file: file.write(text)
        job = subprocess.Popen([sys.executable, 'job.py', str(gain)], cwd=folder, stdin=subprocess.DEVNULL,
                               stdout=subprocess.DEVNULL, stderr=subprocess.DEVNULL)
        options = f'--every 25ms --repeats 3 --for {240 if gain else 480}s {option}'.split()
        try:
            result = subprocess.run([PROGRAM, str(job.pid), '--keep', folder, *options],
                                    cwd=folder, stdout=subprocess.PIPE, text=True)
        finally:
            job.kill()
            job.wait()

        end = result.stdout[-400:]
        assert result.returncode == (0 if gain else 3), (gain, option, end)
        if gain: return

        # The time is printed in whole seconds. The first trip to end after it had that news.
        news = time.mktime(time.strptime(re.search(r'ago, at (.{19})', end)[1], '%Y-%m-%d %H:%M:%S'))
        quiet_trips = sum(trip.stat().st_mtime > news + 1 for trip in os.scandir(f'{folder}/trips')) - 1
        assert quiet_trips < 5 and result.stdout.count('\n') < 1000, (option, quiet_trips, end)

PROGRAM = os.path.abspath(os.environ['PROGRAM'])
with concurrent.futures.ThreadPoolExecutor(4) as pool:
    list(pool.map(check, [0, 0, 100, 100], ['', '--output out'] * 2))
