# Reviews

## 2027-01-07, at d346d71, after `--stall`
The built program watched about 70 real jobs. Unless it says otherwise, each case below uses `--every 50ms`, and its job has score.ly open, waits a second and rests at offset 7,800. A rest takes 250 ms. To "turn" is to rest at two offsets, one after the other, and to "wander" is to rest at offsets drawn from 0, 200 and so on to 7,800.

Nothing was wrong with:
- a plain wanderer, a huge `--stall`, an `--every` that's longer than it, and SIGTERM during a stall
- logs in hidden folders, named by `..`, deleted, or rotated by rename, by hard link or by savelog
- names that aren't UTF-8, or have a newline, and a path of 5,000 bytes
- 10,000 open files, odd descriptors, a dead process's /proc entries, and a storm of helpers at `--every 1ms`
- growth among 200,000 files in an output folder, and a folder of 20,000 that's moved away and back
- the watcher's own report under `--output . --follow`, watching itself, and several forms of TZ

Not tried: another user's process, a folder that can't be read, and a container.

### Bugs, worst first

**1. A job is called trapped while its output grows in every round, if a folder on the output's path looks temporary.**
- Input: a job writes 1,000 bytes to tmp/job42/score.pdf, and holds it open for 500 ms. In each round it then removes the file, rests at offset 4,096, writes the file 1,000 bytes larger with no pause, and rests at 8,192. Watch it with `--for 20s`.
- Right answer: "changing", with exit code 0, which is what the same job gets in work/job42. The file was seen open, keeps its real name, and passes its greatest size in every trip. Rule 8 says that this resets the suspicion "whatever its name looks like", and NOTES.md says that the 256 outputs most recently seen open are still measured.
- What it did: "trapped in this loop", with exit code 3, after about 7 seconds, with the file at 11,000 bytes. The report doesn't mention the file. That happened in 4 runs of 4, one of them at the default `--every`, and also with tmp/Violin.pdf. If the job wanders instead, `--stall 5s` says that it's going nowhere, and that the file last grew to 1,000 bytes.

**2. "Going nowhere" comes before the stall time has passed since the last new thing.**
- Input: a job adds 50 and then 90,000 bytes to a new tmp/Score.pdf, and turns five times between 2,000 and 4,000. It adds 100 bytes to tmp/Violin.pdf, turns three times, adds 100 more, turns twice, and then wanders. Each write holds its file open for 250 ms. Watch it with `--stall 5s`.
- Right answer: going nowhere no sooner than 5 seconds after the second addition, which is named as the last new thing (rule 13). By NOTES.md, growth more than a whole trip after the file was first seen is something new. The program agrees if it's stopped by `--for 7s`: it then says that Violin.pdf reached a new greatest size, 200, 970ms ago.
- What it did: "going nowhere", with exit code 5, between 3.3 and 3.8 seconds after that growth, in 3 runs of 3. It named Score.pdf as the last new thing, about 8s ago.

**3. A wandering job's short-lived scratch files end its stall, again and again.**
- Input: in round n a job opens a new tmp/Snx.ps (S1x.ps, S2x.ps and so on) and writes 100 bytes. It rests at six offsets drawn from 0, 200, 400 and 600, writes 100 more bytes, waits 250 ms, and closes and removes the file. So each file lives for 1.75 seconds. Watch it with `--stall 5s --follow --for 60s`.
- Right answer: going nowhere once, and again at the end, with exit code 5, which is what it gets with 40 offsets. NOTES.md says that a job with no loop has no trips to tell its scratch files by. README.md says that such files only make the verdict late by the life of one, unless each grows for the whole stall time.
- What it did: it went back and forth between "going nowhere" and "is changing", up to five times a minute, each time naming a scratch file's 200 bytes as a new greatest size. No loop was ever reported. It did so in 4 runs of 4, in 3 of 3 with eight offsets, and in 2 of 3 with twelve. Some watches ended on "changing", with exit code 0. One also contradicted itself, against rule 13: it said "going nowhere" at 21:52:06, and a second later that something new had happened at 21:52:03.

**4. `--log run.log` is refused in a folder whose name has a `|`.**
- Input: in a folder named `Bach | Suites` that holds run.log, watch any process with `--log run.log`.
- Right answer: the log is marked and the watch begins, as it does there with `--log '*.log'`. The user's pattern is a good one.
- What it did: exit code 2, with "…/Bach\ |\ Suites/run.log isn't a pattern: this syntax isn't supported". `--temp` and `--keep` do the same.

### Known gaps, for the owner to decide
Each was tried, and behaves as README.md or NOTES.md allows.
- **`--stall` doesn't stop the watch of a job that hangs.** With `--stall 4s --patience 2s`, a job that went still was only called unreadable, and the watch went on. Any stall time above the default patience of 30s is like that. So is a job that only writes to a marked log. This is the open question in NOTES.md.
- **A growing deleted file can be missed.** A wanderer had one nameless file of 1 MB, and added to a second at each rest. `--stall 3s` called it going nowhere. README.md offers `--keep` as the remedy, but `--keep '(deleted)'` doesn't help.
- **So can a run of small outputs with temporary names.** After a large tmp/Score.pdf, a wanderer wrote tmp/Part0.pdf, tmp/Part1.pdf and so on, for two seconds each. `--stall 5s` called it going nowhere. So was one that rewrote an output folder's files in turn, at their old sizes.
- **Long-lived scratch files hide a stall.** A wanderer whose scratch files each grew for four seconds was still "changing" after 25 seconds of `--stall 3s`.
- **A helper that's orphaned at once is never seen.** A job ran `system("worker > out/score.pdf &")`, and turned while it waited. It was called trapped while the file grew. NOTES.md implies this, but README.md doesn't warn of it.
- **`--log 'logs/*'` doesn't reach into subfolders,** though it's what README.md and the error message suggest for a folder of logs. logs/2027/run.txt hid a loop.
- **Wandering among very few offsets is taken for a loop that comes and goes.** With three offsets, rests of 100 ms and `--stall 2s --follow`, 50 seconds gave four "going nowhere" and eight "trapped" verdicts in one spell.
