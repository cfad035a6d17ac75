#!/usr/bin/env python3
# Has the built program watch real jobs at a human pace. harness.py says what a job can do.
import os, re, subprocess, sys, time
from harness import bash, case, run_cases, running, watch, write

SLEEP = 'time.sleep(60)'
LATE = 'if n == 1: time.sleep(1)\n  '  # The job waits a second before its first round.

def tally(folder, files, new):
    path = os.path.realpath(f'{folder}/out')
    return f'\nOutputs in {path}: {files:,} ({new:,} new since the watch began).\n'


# --- Offsets and repeats

INDEX = 'for block in range(10): rest(1000 * block, 0.05)\n  '

@case([3], [5], [7], [10])
def later_records_are_progress(folder, repeats):
    job = INDEX + 'rest(100000 + 5000 * n, 0.2)'
    watch(folder, job, f'--repeats {repeats} --for 40s').expect(0, 'is changing')

@case()
def the_same_record_is_a_loop(folder):
    watch(folder, INDEX + 'rest(100000 + 5000 * min(n, 20), 0.2)', '--for 80s').expect(3)

@case()
def a_low_count_of_repeats_is_exact(folder):
    watch(folder, 'turn()', '--repeats 3 --for 40s').expect(3, 'It has repeated 3 times')


# --- Temporary names

@case(["name = f'tmp/S{n}x.ps'; add(name, 100); turn(); add(name, 100); os.remove(name)", '60s'],
      [LATE + "add(name := f'tmp/S{n}x.ps', 1000); os.remove(name); turn()", '30s'])
def a_new_scratch_file_in_each_round_is_a_loop(folder, job, limit):
    watch(folder, job, f'--for {limit}').expect(3)

@case()
def a_temporary_folder_keeps_its_files_apart(folder):
    job = """work = os.path.abspath('work/lily-' + ''.join(random.choices(string.ascii_lowercase, k=8)))
  os.makedirs(work); turn(); add(f'{work}/page.ps', 900)
  subprocess.run(['sh', '-c', 'sleep 0.25; :', f'-sOutputFile={work}/p.pdf'])
  shutil.rmtree(work)"""
    watch(folder, job, '--temp work/lily-* --for 60s').expect(3, 'lily-*/page.ps', 'lily-*/p.pdf')

@case()
def new_folders_that_are_kept_are_progress(folder):
    job = "turn(); os.mkdir(f'tmp/page-{n}'); add(f'tmp/page-{n}/out.pdf', 900)"
    watch(folder, job, '--keep tmp/page-* --for 20s').expect(0, 'is changing')

@case([''], ['--output data/proc'])
def pages_in_a_folder_named_proc_are_progress(folder, option):
    os.makedirs(f'{folder}/data/proc')
    job = LATE + "add(f'data/proc/page-{n}.pdf', 900); time.sleep(0.25)"
    watch(folder, job, f'--for 15s {option}').expect(0, 'is changing')

@case()
def new_process_numbers_do_not_hide_a_loop(folder):
    job = LATE + "turn(); subprocess.run(['sh', '-c', 'exec sleep 0.25 < /proc/self/status'])"
    watch(folder, job, '--for 60s').expect(3, '/proc/*/status')

@case(['-sOutputFile={os.getcwd()}/work/lily-{n}/p.pdf', 'work/lily-*/*', ' -sOutputFile=work/lily-*/*\n'],
      ['--pass={n}', '--pass=*', ' --pass=*\n'])
def a_helper_is_shown_with_its_option(folder, argument, pattern, shown):
    job = LATE + f"turn(); subprocess.run(['sh', '-c', 'sleep 0.25; :', f'{argument}'])"
    watch(folder, job, f'--temp={pattern} --for 60s').expect(3, shown)


# --- Outputs whose names only look temporary

VIOLIN = """if n == 1: add('tmp/Score.pdf', 90000)
  turn()
  if n % 4 == 0 and n <= {}: add('tmp/Violin.pdf', 100)"""

REMADE = LATE + """name = '{}'
  if n == 1: os.makedirs('tmp/job42'); add(name, 1000); add(name, 0); {}
  os.remove(name); rest({}, 0.25); put(name, 1000 + 1000 * min(n, {})); rest({}, 0.25)"""

@case([''], ['--temp tmp/*.pdf'])
def a_masked_output_that_grows_is_progress(folder, option):
    watch(folder, VIOLIN.format(1000), f'--for 25s {option}').expect(0, 'is changing')

@case()
def only_the_trips_since_a_masked_output_grew_count(folder):
    result = watch(folder, VIOLIN.format(12), '--for 60s')
    result.expect(3, 'It has repeated 10 times', 'tmp/Violin.pdf reached a new greatest size, 300')
    assert time.time() - os.path.getmtime(f'{folder}/tmp/Violin.pdf') > 9 * 0.5

@case(['tmp/job42/score.pdf'], ['tmp/Violin.pdf'])
def an_output_that_is_remade_larger_is_progress(folder, name):
    job = REMADE.format(name, 'pass', 4096, 1000, 8192)
    watch(folder, job, '--for 20s').expect(0, 'is changing')

@case()
def an_output_that_is_remade_larger_prevents_a_stall(folder):
    drawn = '200 * random.randrange(40)'
    job = REMADE.format('tmp/job42/score.pdf', 'rest(7800, 0.25)', drawn, 1000, drawn)
    watch(folder, job, '--stall 5s --for 20s').expect(0, 'is changing')

@case()
def a_remade_output_is_a_loop_once_it_stops_growing(folder):
    job = REMADE.format('tmp/job42/score.pdf', 'pass', 4096, 14, 8192) + "; os.mkdir(f'done-{n}')"
    text = watch(folder, job, '--for 30s').expect(3, 'It has repeated 10 times').text

    # A sample may have caught the file open, at an offset that's new.
    assert os.path.exists(f'{folder}/done-22') and re.search(
        r'(score.pdf reached a new greatest size, 15,000|offset (0|15,000) of .*score.pdf)\.\n$', text), text


# --- Logs

SCRIPT = """exec >run.log {}
while ((SECONDS < 90)); do for f in a b; do
  exec 3<$f.ly
  for i in {{1..50000}}; do echo $i >/dev/null; done
  echo trying; sleep .5
done; done"""

# Makes the script's inputs, and returns it with this redirection of its errors.
def script(folder, errors):
    for name in 'a.ly', 'b.ly': write(f'{folder}/{name}', '')
    return SCRIPT.format(errors)

@case()
def a_folder_is_refused_as_a_log(folder):
    os.mkdir(f'{folder}/logs')
    result = watch(folder, SLEEP, '--log logs --for 1s').expect(2)
    assert "'logs/*'" in result.errors, result

@case()
def the_logs_in_a_folder_can_be_marked(folder):
    os.mkdir(f'{folder}/logs')
    watch(folder, "turn(); add('logs/a.txt', 10)", '--log logs/* --for 60s').expect(3)

@case()
def a_script_that_redirects_is_a_loop(folder):
    result = watch(folder, script(folder, '2>&1'), '--log run.log --follow --for 40s', language=bash)
    counts = result.expect(3).without('/dev/null').repeats()
    assert counts == sorted(counts) and len(counts) == result.text.count('Process '), result

@case()
def a_script_with_an_unmarked_log_is_progress(folder):
    result = watch(folder, script(folder, '2>&1'), '--follow --for 40s', language=bash)
    result.expect(0).without('trapped', '/dev/null')

@case([lambda log: os.rename(log, f'{log}.1')], [os.remove])
def the_log_of_a_script_stays_marked_when_it_is_moved_aside(folder, move):
    def move_later():
        time.sleep(2)
        move(f'{folder}/run.log')

    result = watch(folder, script(folder, '2>/dev/null'), '--log run.log --for 60s',
                   language=bash, every='200ms', meanwhile=move_later)
    result.expect(3).without('run.log', 'deleted', '/dev/null')


# --- The watcher's own report

SHARINGS = [(job_mode, mode) for job_mode in ['>>', '>'] for mode in ['>>', '>', 'same']]
TAIL = "if n == 1: tail = open('nohup.out', 'rb', 0)\n  tail.read(); time.sleep(0.01)"
LOGGING = LATE + "turn(); put('engrave.log', 20, 'ab')"

# Opens nohup.out for the job and for the watcher, as these redirections would, and returns the
# arguments for `watch`. With "same", the watcher gets the job's, and so shares its offset.
def nohup(folder, job_mode='>>', watcher_mode='>>'):
    path = f'{folder}/nohup.out'
    write(path, 'an earlier night\n' * 10)
    def redirect(mode):
        return os.open(path, os.O_WRONLY | {'>>': os.O_APPEND, '>': os.O_TRUNC}[mode])

    job_output = redirect(job_mode) if job_mode else subprocess.DEVNULL
    watcher_output = job_output if watcher_mode == 'same' else redirect(watcher_mode)
    return dict(job_output=job_output, watcher_output=watcher_output, head_start=1)

@case(*[(SLEEP, '', *modes) for modes in SHARINGS],
      (SLEEP, '--output nohup.out', None, '>>'), (TAIL, '', None, '>>'))
def the_report_is_no_change(folder, job, option, *modes):
    result = watch(folder, job, f'--patience 2s --for 7s {option}', **nohup(folder, *modes))
    text = result.expect(4).text
    assert text.count('is unreadable') == text.count('Nothing new has') == 2, text

@case()
def the_report_is_not_a_changing_log(folder):
    result = watch(folder, SLEEP, '--patience 2s --for 3s --log nohup.out', **nohup(folder))
    result.expect(4).without('logs are changing')

# The job writes one byte, which is less than the report that came before it.
@case(*SHARINGS)
def a_byte_after_the_report_is_growth(folder, *modes):
    job = """while os.fstat(1).st_size < 200: time.sleep(0.1)
  time.sleep(0.2); os.write(1, b'x'); time.sleep(60)"""
    result = watch(folder, job, '--patience 2s --for 7s', **nohup(folder, *modes))
    size = 171 if modes in [('>>', '>>'), ('>>', 'same')] else 1
    result.expect(4, f'nohup.out reached a new greatest size, {size}.')

@case(['turn()', ''], [LOGGING, '--output . --log engrave.log'])
def the_report_does_not_end_a_loop(folder, job, options):
    result = watch(folder, job, f'{options} --follow --for 14s', **nohup(folder))
    counts = result.expect(3).without('changing').repeats()
    assert counts[:2] == [10, 20] and len(counts) == 3, result

@case(["turn(); os.write(1, b'a page\\n')", ''], [LOGGING, '--output .'])
def unmarked_writing_beside_the_report_is_progress(folder, job, options):
    result = watch(folder, job, f'{options} --follow --for 14s', **nohup(folder))
    result.expect(0, 'is changing').without('trapped')


# --- Output folders

PAGES = "turn(); put(f'out/page-{n}.pdf', 900)"
PILE = "turn(); put(f'out/{fresh()}.ps', 900)"
REMAKE = "put('out/score.pdf', 900 + {} * n); turn(); os.remove('out/score.pdf'); turn()"

def make_out(folder, old_files=0):
    os.mkdir(f'{folder}/out')
    if not old_files: return
    filling = f"for n in range({old_files}): open(f'{{n}}.pdf', 'wb').write(b'x' * 100)"
    subprocess.run([sys.executable, '-c', filling], cwd=f'{folder}/out', check=True)

def link_out(folder):
    os.mkdir(f'{folder}/outside')
    os.symlink('outside', f'{folder}/out')

@case([PAGES, make_out],
      ["turn(); put(name := fresh(), 900); os.rename(name, f'out/page-{n}.pdf')", make_out],
      ["turn(); put(name := f'out/{fresh()}', 900); os.rename(name, f'out/page-{n}.pdf')", make_out],
      ["turn(); os.mkdir(f'out/part-{n}'); put(f'out/part-{n}/page.pdf', 900)", make_out],
      ["os.makedirs('out', exist_ok=True); " + PAGES, lambda folder: None],
      [PAGES, link_out])
def new_pages_are_progress(folder, job, prepare):
    prepare(folder)
    text = watch(folder, LATE + job, '--output out --for 20s').expect(0, 'is changing').text
    pages = int(re.search(r'Outputs in .*: (\d+) ', text)[1])
    news = re.search(r'-(\d+)(/page)?\.pdf reached a new greatest size, 900\.\n$', text)

    # The last sample may have caught the next page before it had its bytes, or its name.
    is_under_way = re.search(r'(nothing in it|began writing .*|/tmp[^/]* reached .*)\.\n$', text)
    assert pages > 25 and (news and int(news[1]) in (pages, pages - 1) or is_under_way), text

@case([PILE, '--for 60s', 3], [PILE, '--keep out/tmp* --for 20s', 0],
      [PAGES, '--temp out/page-* --for 60s', 3],
      [REMAKE.format(0), '--for 60s', 3], [REMAKE.format(10), '--for 20s', 0],
      ["turn(); put(f'out/page-{n}.done', 0)", '--for 20s', 0])
def only_growth_and_new_names_are_progress(folder, job, options, code):
    make_out(folder)
    result = watch(folder, LATE + job, f'--output out {options}')
    result.expect(code, 'trapped' if code else 'is changing')

@case([0], [20000])
def rewriting_one_page_is_a_loop(folder, old_files):
    make_out(folder, old_files)
    job = LATE + """turn(); put(f'out/page-{min(n, 12)}.pdf', 800 if n > 12 and n % 2 else 900)
  if n == 12: put('twelfth', 0)"""
    text = watch(folder, job, '--output out --for 60s').expect(
        3, 'page-12.pdf has size 800', 'page-12.pdf has size 900', tally(folder, old_files + 12, 12)).text
    began = time.mktime(time.strptime(re.search(r'times since (.*?),', text)[1], '%Y-%m-%d %H:%M:%S'))
    assert text.count('.pdf') == text.count('page-12.pdf'), text
    assert began >= int(os.path.getmtime(f'{folder}/twelfth') - 0.1), text

@case([300, 0], [30, 0.025])
def rewriting_many_pages_is_a_loop(folder, pages, pause):
    make_out(folder)
    job = LATE + f"""turn()
  for page in range({pages}):
    if n == 1: put(f'out/{{page}}.pdf', 900)
    os.truncate(f'out/{{page}}.pdf', 800 + n % 2); time.sleep({pause})"""
    watch(folder, job, '--output out --repeats 5 --for 80s').expect(3, '/17.pdf has size 800')

@case()
def old_files_do_not_hide_a_loop(folder):
    make_out(folder, 20000)
    watch(folder, LATE + 'turn()', '--output out --for 15s').expect(3, tally(folder, 20000, 0))

@case(["if n % 8 == 0: put(f'out/{random.randrange(20000)}.pdf', 100, 'ab')"],
      ["put(f'out/page-{n}.done', 0)"])
def old_files_do_not_hide_progress(folder, progress):
    make_out(folder, 20000)
    watch(folder, LATE + f'turn()\n  {progress}', '--output out --for 30s').expect(0, 'is changing')

@case()
def old_files_do_not_make_a_still_process_look_busy(folder):
    make_out(folder, 20000)
    names = [f'{folder}/out/{n}.pdf' for n in range(20000)]
    for name in names: os.utime(name, (1000, 2000))
    result = watch(folder, LATE + SLEEP, '--output out --patience 2s --for 5s')
    result.expect(4, tally(folder, 20000, 0) + 'Nothing new')
    assert {(stat.st_atime, stat.st_mtime) for stat in map(os.stat, names)} == {(1000, 2000)}

@case(['Violin', 'Viola', 1000], ['Viola', 'Violin', 1000], ['Violin', 'Viola', 14])
def old_pages_do_not_hide_those_in_another_folder(folder, first, second, pages):
    for part in first, second: os.mkdir(f'{folder}/tmp/{part}')
    for n in range(1, 51): write(f'{folder}/tmp/Violin/page-{n}.pdf', 'x' * 1000)
    job = LATE + f"if n <= {pages}: put(f'tmp/Viola/page-{{n}}.pdf', 900)\n  turn()"
    options = f'--output tmp/{first} --output tmp/{second}'
    if pages > 14:
        watch(folder, job, f'{options} --for 15s').expect(0, 'is changing')
    else:
        watch(folder, job, f'{options} --for 30s').expect(
            3, '/tmp/Violin: 50 (0 new since the watch began).',
            '/tmp/Viola: 14 (14 new since the watch began).')

@case([''], ['--output out'])
def pipes_and_links_are_not_outputs(folder, option):
    for name in 'out', 'other': os.mkdir(f'{folder}/{name}')
    os.mkfifo(f'{folder}/out/pipe')
    os.symlink('../out', f'{folder}/out/self')
    os.symlink('../other/growing', f'{folder}/out/link')
    with running(f'{folder}/other', "add('growing', 10)"):
        result = watch(folder, LATE + 'turn()', f'--output out --for 60s {option}')
    assert result.expect(3, tally(folder, 0, 0)).text.count('Outputs in') == 1, result


# --- Stalls

# These jobs wait a second once the watcher has been started.
BEGIN = """if n == 1:
    while not os.path.exists('go'): time.sleep(0.01)
    time.sleep(1)
  """
WANDER = BEGIN + """if n == 1: os.mkdir('reached'); rest(7800, 0.25)
  rest(200 * random.randrange(40), 0.25)
  """

@case()
def wandering_is_going_nowhere(folder):
    text = watch(folder, WANDER, '--stall 5s').expect_verdicts(5, 'nowhere').text
    assert 5 <= time.time() - os.path.getmtime(f'{folder}/reached') <= 7
    assert re.fullmatch(r'.* appears to be going nowhere, though no loop has repeated 10 times\.\n'
                        r'Something new last happened [56](\.\d)?s ago, at [-\d]{10} [:\d]{8}: '
                        r'it reached offset 7,800 of /.*/score\.ly\.\n', text), text

@case([WANDER, '--for 10s', 0, 'changing'],
      [WANDER + 'if n == 7: os._exit(0)', '--stall 5s', 0, 'ended'],
      [SLEEP, '--stall 1s --patience 2s --for 4s', 4, 'unreadable', 'unreadable'])
def a_stall_needs_the_option_the_whole_time_and_a_change(folder, job, options, *expected):
    watch(folder, job, options).expect_verdicts(*expected)

@case(['--log engrave.log', 5, 'nowhere'], ['', 0, 'changing'])
def only_an_unmarked_log_hides_a_stall(folder, option, *expected):
    job = WANDER + "os.write(1, b'a break\\n')"
    with open(f'{folder}/engrave.log', 'wb') as log:
        watch(folder, job, f'--stall 5s --for 12s {option}', job_output=log).expect_verdicts(*expected)

@case([1000, 0, 'changing'], [3, 5, 'nowhere'])
def each_page_starts_the_stall_time_afresh(folder, pages, code, word):
    make_out(folder)
    job = WANDER + f"if n % 12 == 0 and n <= 12 * {pages}: put(f'out/page-{{n // 12}}.pdf', 900)"
    text = watch(folder, job, '--output out --stall 5s --for 20s').expect_verdicts(code, word).text
    if code == 0: return

    # A sample may have caught the page while it was open, and its offset a moment after its size.
    assert tally(folder, 3, 3) in text and re.search(
        r'(page-3.pdf reached a new greatest size, 900|offset 900 of .*page-3.pdf)\.\n$', text), text

@case(['--stall 20s', 3, 'trapped'], ['--stall 2s', 5, 'nowhere'],
      ['--stall 2s --follow --for 8s', 3, 'nowhere', 'trapped', 'trapped'])
def turning_is_a_loop_or_a_stall(folder, options, code, *words):
    text = watch(folder, BEGIN + 'turn()', options).expect_verdicts(code, *words).text
    assert 'It has repeated 10 times' in text if code == 3 else text.count('\n') == 2, text

@case(['16s', 5, 'nowhere', 'changing', 'nowhere', 'nowhere'],
      ['10s', 0, 'nowhere', 'changing', 'changing'])
def something_new_ends_a_stall(folder, limit, code, *words):
    job = WANDER + 'if n == 27: rest(9000, 0.25)'
    text = watch(folder, job, f'--stall 4s --follow --for {limit}').expect_verdicts(code, *words).text
    assert text.count('offset 9,000') == len(words) - 1, text

@case()
def a_stall_may_run_from_the_start(folder):
    job = BEGIN + "score.close(); time.sleep(0.25); score = open('score.ly', 'rb', 0); time.sleep(0.25)"
    result = watch(folder, job, '--stall 3s --repeats 100').expect_verdicts(5, 'nowhere')
    assert '100 times.\nNothing new has happened since the watch began' in result.text, result
    assert 3 <= result.seconds <= 5, result

@case(["if n % 8 == 1: add('tmp/Violin.pdf', 100)", 0, 'changing'],
      ["add(name := f'tmp/S{n}x.pdf', 100); add(name, 100); os.remove(name)", 5, 'nowhere'])
def a_masked_output_hides_a_stall_unless_it_is_scratch(folder, writing, *expected):
    job = WANDER + f"if n == 1: add('tmp/Score.pdf', 90000)\n  {writing}"
    watch(folder, job, '--stall 5s --repeats 100 --for 20s').expect_verdicts(*expected)


run_cases()
