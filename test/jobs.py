#!/usr/bin/env python3
# Has the built program, $PROGRAM, watch real jobs at a human pace. The cases run side by side, each
# in a folder of its own.
import concurrent.futures, contextlib, os, re, subprocess, sys, time, traceback

JOB = """
import itertools, os, random, shutil, signal, string, subprocess, time
signal.alarm(90)
score = open('score.ly', 'rb', 0)
def rest(offset, seconds): score.seek(offset); time.sleep(seconds)
def turn(): rest(4096, 0.25); rest(8192, 0.25)
def add(path, size):
  with open(path, 'ab', 0) as file: file.write(b'x' * size); time.sleep(0.25)
def put(path, size, mode='wb'):
  with open(path, mode, 0) as file: file.write(b'x' * size)
def fresh(): return 'tmp' + ''.join(random.choices(string.ascii_lowercase + string.digits, k=8))
open('ready', 'w').close()
for n in itertools.count(1):
"""

cases = []
def case(*variants):
    return lambda check: cases.extend((check, variant) for variant in variants or [()])

# Runs a job that does `each_round` with n = 1, 2 and so on, and gives its id.
@contextlib.contextmanager
def job(folder, each_round, stdout=subprocess.DEVNULL):
    with open(f'{folder}/score.ly', 'wb') as score: score.truncate(1 << 20)
    with open(f'{folder}/job.py', 'w') as source: source.write(JOB + '  ' + each_round)
    process = subprocess.Popen([sys.executable, 'job.py'], cwd=folder,
                               stdin=subprocess.DEVNULL, stdout=stdout, stderr=subprocess.DEVNULL)
    try:
        while not os.path.exists(f'{folder}/ready'):
            with contextlib.suppress(subprocess.TimeoutExpired): sys.exit(process.wait(0.01) or 1)
        yield process.pid
    finally:
        process.kill()
        process.wait()

def watch(folder, pid, options, stdout=subprocess.PIPE):
    return subprocess.run([os.environ['PROGRAM'], str(pid), '--every', '50ms', *options.split()],
                          cwd=folder, stdout=stdout, stderr=subprocess.PIPE, text=True)

def expect(folder, each_round, options, code, *texts):
    with job(folder, each_round) as pid: result = watch(folder, pid, options)
    assert result.returncode == code and all(text in result.stdout for text in texts), result
    return result.stdout

INDEX = 'for block in range(10): rest(1000 * block, 0.05)\n  '

@case([3], [5], [7], [10])
def later_records_are_progress(folder, repeats):
    expect(folder, INDEX + 'rest(100000 + 5000 * n, 0.2)', f'--repeats {repeats} --for 40s',
           0, 'is changing')

@case()
def the_same_record_is_a_loop(folder):
    expect(folder, INDEX + 'rest(100000 + 5000 * min(n, 20), 0.2)', '--for 80s', 3)

@case()
def a_low_count_is_exact(folder):
    expect(folder, 'turn()', '--repeats 3 --for 40s', 3, 'It has repeated 3 times')

VIOLIN = """if n == 1: add('tmp/Score.pdf', 90000)
  turn()
  if n % 4 == 0 and n <= {}: add('tmp/Violin.pdf', 100)"""

@case([''], ['--temp tmp/*.pdf'])
def a_masked_output_that_grows_is_progress(folder, option):
    expect(folder, VIOLIN.format(1000), f'--for 25s {option}', 0, 'is changing')

@case()
def only_the_trips_since_its_growth_count(folder):
    expect(folder, VIOLIN.format(12), '--for 60s', 3, 'It has repeated 10 times',
           'tmp/Violin.pdf reached a new greatest size, 300')
    assert time.time() - os.path.getmtime(f'{folder}/tmp/Violin.pdf') > 9 * 0.5

@case()
def a_scratch_file_that_grows_is_not(folder):
    expect(folder, "name = f'tmp/S{n}x.ps'; add(name, 100); turn(); add(name, 100); os.remove(name)",
           '--for 60s', 3)

# Opens nohup.out for the job and for the watcher, as these redirections would. With "same", the
# watcher gets the job's, and so shares its offset. Returns the exit code and the file's text.
def watch_beside(folder, each_round, options, job_mode='>>', watcher_mode='>>'):
    path = f'{folder}/nohup.out'
    with open(path, 'w') as earlier: earlier.write('an earlier night\n' * 10)
    def redirect(mode):
        flags = {'>>': os.O_WRONLY | os.O_APPEND, '>': os.O_WRONLY | os.O_TRUNC}[mode]
        return os.open(path, flags)

    job_output = redirect(job_mode) if job_mode else subprocess.DEVNULL
    with job(folder, each_round, job_output) as pid:
        time.sleep(1)  # The job has to get past its start.
        output = job_output if watcher_mode == 'same' else redirect(watcher_mode)
        code = watch(folder, pid, options, output).returncode
    with open(path) as written: return code, written.read()

SHARINGS = [(job_mode, mode) for job_mode in ['>>', '>'] for mode in ['>>', '>', 'same']]
SLEEP = 'time.sleep(60)'
TAIL = "if n == 1: tail = open('nohup.out', 'rb', 0)\n  tail.read(); time.sleep(0.01)"

@case(*[(SLEEP, '', *modes) for modes in SHARINGS],
      (SLEEP, '--output nohup.out', None, '>>'), (TAIL, '', None, '>>'))
def its_own_report_is_no_change(folder, each_round, option, *modes):
    code, text = watch_beside(folder, each_round, f'--patience 2s --for 7s {option}', *modes)
    assert code == 4 and text.count('is unreadable') == text.count('Nothing new has') == 2, text

@case()
def nor_is_it_a_changing_log(folder):
    code, text = watch_beside(folder, SLEEP, '--patience 2s --for 3s --log nohup.out')
    assert code == 4 and 'logs are changing' not in text, text

# The job writes one byte, which is less than the report that came before it.
@case(*SHARINGS)
def but_a_byte_after_it_is_growth(folder, *modes):
    each_round = """while os.fstat(1).st_size < 200: time.sleep(0.1)
  time.sleep(0.2); os.write(1, b'x'); time.sleep(60)"""
    code, text = watch_beside(folder, each_round, '--patience 2s --for 7s', *modes)
    size = 171 if modes in [('>>', '>>'), ('>>', 'same')] else 1
    assert code == 4 and f'nohup.out reached a new greatest size, {size}.' in text, text

@case()
def its_own_report_does_not_end_a_loop(folder):
    code, text = watch_beside(folder, 'turn()', '--follow --for 14s')
    counts = [int(count) for count in re.findall(r'It has repeated (\d+) times', text)]
    assert code == 3 and counts[:2] == [10, 20] and len(counts) == 3 and 'changing' not in text, text

@case()
def what_the_job_writes_there_is_progress(folder):
    code, text = watch_beside(folder, "turn(); os.write(1, b'a page\\n')", '--follow --for 14s')
    assert code == 0 and 'is changing' in text and 'trapped' not in text, text

@case()
def a_temporary_folder_keeps_its_files_apart(folder):
    each_round = """work = os.path.abspath('work/lily-' + ''.join(random.choices(string.ascii_lowercase, k=8)))
  os.makedirs(work); turn(); add(f'{work}/page.ps', 900)
  subprocess.run(['sh', '-c', 'sleep 0.25; :', f'-sOutputFile={work}/p.pdf'])
  shutil.rmtree(work)"""
    expect(folder, each_round, '--temp work/lily-* --for 60s', 3, 'lily-*/page.ps', 'lily-*/p.pdf')

@case()
def a_kept_folder_is_progress(folder):
    expect(folder, "turn(); os.mkdir(f'tmp/page-{n}'); add(f'tmp/page-{n}/out.pdf', 900)",
           '--keep tmp/page-* --for 20s', 0, 'is changing')

@case()
def a_folder_is_not_a_log(folder):
    os.mkdir(f'{folder}/logs')
    result = watch(folder, os.getpid(), '--log logs --for 1s')
    assert result.returncode == 2 and "'logs/*'" in result.stderr, result
    expect(folder, "turn(); add('logs/a.txt', 10)", '--log logs/* --for 60s', 3)

# The next cases watch a folder of outputs, and their jobs wait a second before their first round.
LATE = 'if n == 1: time.sleep(1)\n  '
PAGES = "turn(); put(f'out/page-{n}.pdf', 900)"

def expect_in_out(folder, each_round, options, code, *texts):
    os.makedirs(f'{folder}/out', exist_ok=True)
    return expect(folder, LATE + each_round, f'--output out {options}', code, *texts)

def tally(folder, files, new):
    path = os.path.realpath(f'{folder}/out')
    return f'\nOutputs in {path}: {files:,} ({new:,} new since the watch began).\n'

def fill(folder):
    os.mkdir(f'{folder}/out')
    subprocess.run([sys.executable, '-c', "for n in range(20000): open(f'{n}.pdf', 'wb').write(b'x' * 100)"],
                   cwd=f'{folder}/out', check=True)

@case([PAGES, os.mkdir],
      ["turn(); put(name := fresh(), 900); os.rename(name, f'out/page-{n}.pdf')", os.mkdir],
      ["turn(); put(name := f'out/{fresh()}', 900); os.rename(name, f'out/page-{n}.pdf')", os.mkdir],
      ["turn(); os.mkdir(f'out/part-{n}'); put(f'out/part-{n}/page.pdf', 900)", os.mkdir],
      ["os.makedirs('out', exist_ok=True); " + PAGES, lambda out: None],
      [PAGES, lambda out: (os.mkdir(f'{out}side'), os.symlink('outside', out))])
def new_pages_are_progress(folder, each_round, make_out):
    make_out(f'{folder}/out')
    text = expect(folder, LATE + each_round, '--output out --for 20s', 0, 'is changing')
    pages = int(re.search(r'Outputs in .*: (\d+) ', text)[1])
    news = re.search(r'-(\d+)(/page)?\.pdf reached a new greatest size, 900\.\n$', text)

    # The last sample may have caught the next page before it had its bytes, or its name.
    is_under_way = re.search(r'(nothing in it|began writing .*|/tmp[^/]* reached .*)\.\n$', text)
    assert pages > 25 and (news and int(news[1]) in (pages, pages - 1) or is_under_way), text

@case([lambda folder: None, 0], [fill, 20000])
def rewriting_one_page_is_a_loop(folder, prepare, old):
    prepare(folder)
    each_round = """turn(); put(f'out/page-{min(n, 12)}.pdf', 800 if n > 12 and n % 2 else 900)
  if n == 12: put('twelfth', 0)"""
    text = expect_in_out(folder, each_round, '--for 60s', 3, 'page-12.pdf has size 800',
                         'page-12.pdf has size 900', tally(folder, old + 12, 12))
    began = time.mktime(time.strptime(re.search(r'times since (.*?),', text)[1], '%Y-%m-%d %H:%M:%S'))
    assert text.count('.pdf') == text.count('page-12.pdf'), text
    assert began >= int(os.path.getmtime(f'{folder}/twelfth') - 0.1), text

@case([300, 0], [30, 0.025])
def so_is_rewriting_many(folder, pages, pause):
    each_round = f"""turn()
  for page in range({pages}):
    if n == 1: put(f'out/{{page}}.pdf', 900)
    os.truncate(f'out/{{page}}.pdf', 800 + n % 2); time.sleep({pause})"""
    expect_in_out(folder, each_round, '--repeats 5 --for 80s', 3, '/17.pdf has size 800')

@case()
def old_files_do_not_hide_a_loop(folder):
    fill(folder)
    expect_in_out(folder, 'turn()', '--for 15s', 3, tally(folder, 20000, 0))

@case(["if n % 8 == 0: put(f'out/{random.randrange(20000)}.pdf', 100, 'ab')"],
      ["put(f'out/page-{n}.done', 0)"])
def nor_do_they_hide_progress(folder, progress):
    fill(folder)
    expect_in_out(folder, f'turn()\n  {progress}', '--for 30s', 0, 'is changing')

@case()
def nor_make_a_still_process_look_busy(folder):
    fill(folder)
    names = [f'{folder}/out/{n}.pdf' for n in range(20000)]
    for name in names: os.utime(name, (1000, 2000))
    expect_in_out(folder, SLEEP, '--patience 2s --for 5s', 4, tally(folder, 20000, 0) + 'Nothing new')
    assert {(stat.st_atime, stat.st_mtime) for stat in map(os.stat, names)} == {(1000, 2000)}

PILE = "turn(); put(f'out/{fresh()}.ps', 900)"
REMAKE = "put('out/score.pdf', 900 + {} * n); turn(); os.remove('out/score.pdf'); turn()"

@case([PILE, '--for 60s', 3], [PILE, '--keep out/tmp* --for 20s', 0],
      [PAGES, '--temp out/page-* --for 60s', 3],
      [REMAKE.format(0), '--for 60s', 3], [REMAKE.format(10), '--for 20s', 0],
      ["turn(); put(f'out/page-{n}.done', 0)", '--for 20s', 0])
def only_growth_and_new_names_are_progress(folder, each_round, options, code):
    expect_in_out(folder, each_round, options, code, 'trapped' if code else 'is changing')

LOGGING = LATE + "turn(); put('engrave.log', 20, 'ab')"

@case()
def a_log_and_the_report_in_the_folder_are_not(folder):
    code, text = watch_beside(folder, LOGGING, '--output . --log engrave.log --follow --for 14s')
    counts = [int(count) for count in re.findall(r'It has repeated (\d+) times', text)]
    assert code == 3 and counts[:2] == [10, 20] and len(counts) == 3 and 'changing' not in text, text

@case()
def but_an_unmarked_log_there_is(folder):
    code, text = watch_beside(folder, LOGGING, '--output . --follow --for 14s')
    assert code == 0 and 'is changing' in text and 'trapped' not in text, text

@case([''], ['--output out'])
def pipes_and_links_are_not_outputs(folder, option):
    for name in 'out', 'other': os.mkdir(f'{folder}/{name}')
    os.mkfifo(f'{folder}/out/pipe')
    os.symlink('../out', f'{folder}/out/self')
    os.symlink('../other/growing', f'{folder}/out/link')
    with job(f'{folder}/other', "add('growing', 10)"):
        text = expect_in_out(folder, 'turn()', f'--for 60s {option}', 3, tally(folder, 0, 0))
    assert text.count('Outputs in') == 1, text

# The next cases are for --stall. Their jobs wait a second once the watcher has been started.
BEGIN = """if n == 1:
    while not os.path.exists('go'): time.sleep(0.01)
    time.sleep(1)
  """
WANDER = BEGIN + """if n == 1: os.mkdir('reached'); rest(7800, 0.25)
  rest(200 * random.randrange(40), 0.25)
  """

# Checks the exit code and a word from each verdict. Returns the text, and how long the watch took.
def expect_verdicts(folder, each_round, options, code, *words, stdout=subprocess.DEVNULL):
    with job(folder, each_round, stdout) as pid:
        began = time.time()
        watcher = subprocess.Popen([os.environ['PROGRAM'], str(pid), '--every', '50ms', *options.split()],
                                   cwd=folder, stdout=subprocess.PIPE, text=True)
        os.mkdir(f'{folder}/go')
        text = watcher.communicate()[0]
        took = time.time() - began
    said = re.findall(rf'^Process {pid} \(.* job.py\) .*(nowhere|trapped|changing|unreadable|ended)', text, re.M)
    assert watcher.returncode == code and said == list(words), (watcher.returncode, text)
    return text, took

@case()
def wandering_is_going_nowhere(folder):
    text, _ = expect_verdicts(folder, WANDER, '--stall 5s', 5, 'nowhere')
    assert 5 <= time.time() - os.path.getmtime(f'{folder}/reached') <= 7
    assert re.fullmatch(r'.* appears to be going nowhere, though no loop has repeated 10 times\.\n'
                        r'Something new last happened [56](\.\d)?s ago, at [-\d]{10} [:\d]{8}: '
                        r'it reached offset 7,800 of /.*/score\.ly\.\n', text), text

@case([WANDER, '--for 10s', 0, 'changing'],
      [WANDER + 'if n == 7: os._exit(0)', '--stall 5s', 0, 'ended'],
      [SLEEP, '--stall 1s --patience 2s --for 4s', 4, 'unreadable', 'unreadable'])
def but_only_once_the_time_is_up_and_it_is_changing(folder, *arguments):
    expect_verdicts(folder, *arguments)

@case(['--log engrave.log', 5, 'nowhere'], ['', 0, 'changing'])
def only_an_unmarked_log_hides_a_stall(folder, option, *expected):
    with open(f'{folder}/engrave.log', 'wb') as log:
        expect_verdicts(folder, WANDER + "os.write(1, b'a break\\n')", f'--stall 5s --for 12s {option}',
                        *expected, stdout=log)

@case([1000, 0, 'changing'], [3, 5, 'nowhere'])
def each_page_starts_the_time_afresh(folder, pages, code, word):
    os.mkdir(f'{folder}/out')
    each_round = WANDER + f"if n % 12 == 0 and n <= 12 * {pages}: put(f'out/page-{{n // 12}}.pdf', 900)"
    text, _ = expect_verdicts(folder, each_round, '--output out --stall 5s --for 20s', code, word)
    if code == 0: return

    # A sample may have caught the page while it was open, and its offset a moment after its size.
    assert tally(folder, 3, 3) in text and re.search(
        r'(page-3.pdf reached a new greatest size, 900|offset 900 of .*page-3.pdf)\.\n$', text), text

@case(['--stall 20s', 3, 'trapped'], ['--stall 2s', 5, 'nowhere'],
      ['--stall 2s --follow --for 8s', 3, 'nowhere', 'trapped', 'trapped'])
def turning_is_a_loop_or_a_stall(folder, options, code, *words):
    text, _ = expect_verdicts(folder, BEGIN + 'turn()', options, code, *words)
    assert 'It has repeated 10 times' in text if code == 3 else text.count('\n') == 2, text

@case(['16s', 5, 'nowhere', 'changing', 'nowhere', 'nowhere'], ['10s', 0, 'nowhere', 'changing', 'changing'])
def something_new_ends_a_stall(folder, limit, code, *words):
    text, _ = expect_verdicts(folder, WANDER + 'if n == 27: rest(9000, 0.25)',
                              f'--stall 4s --follow --for {limit}', code, *words)
    assert text.count('offset 9,000') == len(words) - 1, text

@case()
def a_stall_may_run_from_the_start(folder):
    each_round = BEGIN + "score.close(); time.sleep(0.25); score = open('score.ly', 'rb', 0); time.sleep(0.25)"
    text, took = expect_verdicts(folder, each_round, '--stall 3s --repeats 100', 5, 'nowhere')
    assert 3 <= took <= 5 and '100 times.\nNothing new has happened since the watch began' in text, (took, text)

@case(["if n % 8 == 1: add('tmp/Violin.pdf', 100)", 0, 'changing'],
      ["add(name := f'tmp/S{n}x.pdf', 100); add(name, 100); os.remove(name)", 5, 'nowhere'])
def a_masked_output_hides_a_stall_unless_it_is_scratch(folder, writing, *expected):
    expect_verdicts(folder, WANDER + f"if n == 1: add('tmp/Score.pdf', 90000)\n  {writing}",
                    '--stall 5s --repeats 100 --for 20s', *expected)

REMADE = LATE + """name = '{}'
  if n == 1: os.makedirs('tmp/job42'); add(name, 1000); add(name, 0); {}
  os.remove(name); rest({}, 0.25); put(name, 1000 + 1000 * min(n, {})); rest({}, 0.25)"""

@case(['tmp/job42/score.pdf'], ['tmp/Violin.pdf'])
def an_output_that_is_remade_larger_is_progress(folder, name):
    expect(folder, REMADE.format(name, 'pass', 4096, 1000, 8192), '--for 20s', 0, 'is changing')

@case()
def and_is_no_stall(folder):
    drawn = '200 * random.randrange(40)'
    each_round = REMADE.format('tmp/job42/score.pdf', 'rest(7800, 0.25)', drawn, 1000, drawn)
    expect(folder, each_round, '--stall 5s --for 20s', 0, 'is changing')

@case()
def until_it_stops_growing(folder):
    each_round = REMADE.format('tmp/job42/score.pdf', 'pass', 4096, 14, 8192) + "; os.mkdir(f'done-{n}')"
    text = expect(folder, each_round, '--for 30s', 3, 'It has repeated 10 times')

    # A sample may have caught the file open, at an offset that's new.
    assert os.path.exists(f'{folder}/done-22') and re.search(
        r'(score.pdf reached a new greatest size, 15,000|offset (0|15,000) of .*score.pdf)\.\n$', text), text

@case()
def a_new_scratch_file_in_each_round_is_a_loop(folder):
    expect(folder, LATE + "add(name := f'tmp/S{n}x.ps', 1000); os.remove(name); turn()", '--for 30s', 3)

@case(['Violin', 'Viola', 1000], ['Viola', 'Violin', 1000], ['Violin', 'Viola', 14])
def old_pages_do_not_hide_those_in_another_folder(folder, first, second, pages):
    for part in first, second: os.mkdir(f'{folder}/tmp/{part}')
    for n in range(1, 51):
        with open(f'{folder}/tmp/Violin/page-{n}.pdf', 'wb') as page: page.truncate(1000)
    each_round = LATE + f"if n <= {pages}: put(f'tmp/Viola/page-{{n}}.pdf', 900)\n  turn()"
    options = f'--output tmp/{first} --output tmp/{second}'
    if pages > 14: return expect(folder, each_round, f'{options} --for 15s', 0, 'is changing')
    expect(folder, each_round, f'{options} --for 30s', 3, '/tmp/Violin: 50 (0 new since the watch began).',
           '/tmp/Viola: 14 (14 new since the watch began).')

SCRIPT = """exec >run.log {}
while ((SECONDS < 90)); do for f in a b; do
  exec 3<$f.ly
  for i in {{1..50000}}; do echo $i >/dev/null; done
  echo trying; sleep .5
done; done"""

# Calls `meddle` with the log's path two seconds into the watch. Returns the exit code and the text.
def watch_script(folder, redirection, options, meddle=lambda log: None):
    for name, text in ('a.ly', ''), ('b.ly', ''), ('job.sh', SCRIPT.format(redirection)):
        with open(f'{folder}/{name}', 'w') as file: file.write(text)
    script = subprocess.Popen(['bash', 'job.sh'], cwd=folder, stdin=subprocess.DEVNULL,
                              stdout=subprocess.DEVNULL, stderr=subprocess.DEVNULL)
    try:
        watcher = subprocess.Popen([os.environ['PROGRAM'], str(script.pid), *options.split()],
                                   cwd=folder, stdout=subprocess.PIPE, text=True)
        time.sleep(2)
        meddle(f'{folder}/run.log')
        text = watcher.communicate()[0]
        return watcher.returncode, text
    finally:
        script.kill()
        script.wait()

@case()
def a_script_that_redirects_is_a_loop(folder):
    code, text = watch_script(folder, '2>&1', '--every 50ms --log run.log --follow --for 40s')
    counts = [int(count) for count in re.findall(r'It has repeated (\d+) times', text)]
    assert code == 3 and counts == sorted(counts) and len(counts) == text.count('Process '), text
    assert '/dev/null' not in text, text

@case()
def unless_its_log_is_unmarked(folder):
    code, text = watch_script(folder, '2>&1', '--every 50ms --follow --for 40s')
    assert code == 0 and 'trapped' not in text and '/dev/null' not in text, text

@case([lambda log: os.rename(log, f'{log}.1')], [os.remove])
def its_log_stays_marked_when_it_is_moved_aside(folder, meddle):
    code, text = watch_script(folder, '2>/dev/null', '--every 200ms --log run.log --for 60s', meddle)
    assert code == 3 and not re.search('run.log|deleted|/dev/null', text), text

@case([''], ['--output data/proc'])
def pages_in_a_folder_named_proc_are_progress(folder, option):
    os.makedirs(f'{folder}/data/proc')
    expect(folder, LATE + "add(f'data/proc/page-{n}.pdf', 900); time.sleep(0.25)", f'--for 15s {option}',
           0, 'is changing')

@case()
def process_numbers_are_not(folder):
    each_round = LATE + "turn(); subprocess.run(['sh', '-c', 'exec sleep 0.25 < /proc/self/status'])"
    expect(folder, each_round, '--for 60s', 3, '/proc/*/status')

@case(['-sOutputFile={os.getcwd()}/work/lily-{n}/p.pdf', 'work/lily-*/*', ' -sOutputFile=work/lily-*/*\n'],
      ['--pass={n}', '--pass=*', ' --pass=*\n'])
def a_helper_is_shown_with_its_option(folder, argument, pattern, shown):
    each_round = LATE + f"turn(); subprocess.run(['sh', '-c', 'sleep 0.25; :', f'{argument}'])"
    expect(folder, each_round, f'--temp={pattern} --for 60s', 3, shown)

def passes(number):
    check, variant = cases[number]
    os.makedirs(f'{number}/tmp')
    try:
        check(os.path.abspath(str(number)), *variant)
        return True
    except AssertionError:
        print(f'{check.__name__}{variant}: {traceback.format_exc()}')
        return False

with concurrent.futures.ThreadPoolExecutor(len(cases)) as pool:
    sys.exit(not all(list(pool.map(passes, range(len(cases))))))
