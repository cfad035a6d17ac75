# Runs real jobs, and has the built program, $PROGRAM, watch them. The cases are in jobs.py.
import concurrent.futures, contextlib, dataclasses, os, re, subprocess, sys, time, traceback
from subprocess import DEVNULL, PIPE

PYTHON_JOB = """
import itertools, os, random, shutil, signal, string, subprocess, time
signal.alarm(90)
score = open('score.ly', 'rb', 0)
def rest(offset, seconds): score.seek(offset); time.sleep(seconds)
def turn(): rest(4096, 0.25); rest(8192, 0.25)
def add(path, size):
  with open(path, 'ab', 0) as file: file.write(b'x' * size); time.sleep(0.25)
def put(path, size, mode='wb'):
  with open(path, mode, 0) as file: file.write(b'x' * size)
def fresh(): return 'tmp' + ''.join(random.choices(string.ascii_lowercase + string.digits, k=8))
open('ready', 'w').close()
for n in itertools.count(1):
"""

def write(path, text):
    with open(path, 'w') as file: file.write(text)

# These two save a job in the folder, and return its command. A Python job does `each_round` with
# n = 1, 2 and so on.
def python(folder, each_round):
    with open(f'{folder}/score.ly', 'wb') as score: score.truncate(1 << 20)
    write(f'{folder}/job.py', PYTHON_JOB + '  ' + each_round)
    return [sys.executable, 'job.py']

def bash(folder, script):
    write(f'{folder}/job.sh', ': >ready\n' + script)
    return ['bash', 'job.sh']

# Gives the job's id once it's ready, and stops it afterwards.
@contextlib.contextmanager
def running(folder, job, language=python, output=DEVNULL):
    process = subprocess.Popen(language(folder, job), cwd=folder,
                               stdin=DEVNULL, stdout=output, stderr=DEVNULL)
    try:
        while not os.path.exists(f'{folder}/ready'):
            assert process.poll() is None, 'the job ended before it was ready'
            time.sleep(0.01)
        yield process.pid
    finally:
        process.kill()
        process.wait()

@dataclasses.dataclass
class Result:
    pid: int
    code: int
    text: str
    errors: str
    seconds: float

    def expect(self, code, *texts):
        assert self.code == code and all(text in self.text for text in texts), self
        return self

    # Takes a word from each verdict, in order.
    def expect_verdicts(self, code, *words):
        verdict = rf'^Process {self.pid} \(.* job.py\) .*(nowhere|trapped|changing|unreadable|ended)'
        assert re.findall(verdict, self.text, re.M) == list(words), self
        return self.expect(code)

    def without(self, *texts):
        assert not any(text in self.text for text in texts), self
        return self

    def repeats(self):
        return [int(count) for count in re.findall(r'It has repeated (\d+) times', self.text)]

# Runs a job, and watches it until the watcher stops. Once the watcher has been started, this makes
# the folder `go` and calls `meanwhile`. A `watcher_output` has to lead to nohup.out.
def watch(folder, job, options, *, language=python, every='50ms', head_start=0,
          job_output=DEVNULL, watcher_output=PIPE, meanwhile=lambda: None):
    with running(folder, job, language, job_output) as pid:
        time.sleep(head_start)
        began = time.time()
        command = [os.environ['PROGRAM'], str(pid), '--every', every, *options.split()]
        watcher = subprocess.Popen(command, cwd=folder, stdout=watcher_output, stderr=PIPE, text=True)
        os.makedirs(f'{folder}/go', exist_ok=True)
        meanwhile()
        text, errors = watcher.communicate()
        seconds = time.time() - began
    if watcher_output != PIPE:
        with open(f'{folder}/nohup.out') as written: text = written.read()
    return Result(pid, watcher.returncode, text, errors, seconds)

cases = []

# Each variant has the arguments for one run of the case, after its folder.
def case(*variants):
    return lambda check: cases.extend((check, variant) for variant in variants or [()])

def passes(number):
    check, variant = cases[number]
    os.makedirs(f'{number}/tmp')
    try:
        check(os.path.abspath(str(number)), *variant)
        return True
    except AssertionError:
        print(f'{check.__name__}{variant}: {traceback.format_exc()}')
        return False

# The cases run side by side, each in a folder of its own.
def run_cases():
    with concurrent.futures.ThreadPoolExecutor(len(cases)) as pool:
        sys.exit(not all(list(pool.map(passes, range(len(cases))))))
