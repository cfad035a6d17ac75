# Reviews
Bugs 1 and 5 to 8 have since been mended. The others are still open.

## 2027-01-07, at d346d71, after `--stall`
The built program watched about 70 real jobs. Unless it says otherwise, each case below uses `--every 50ms`, and its job has score.ly open, waits a second and rests at offset 7,800. A rest takes 250 ms. To "turn" is to rest at two offsets, one after the other, and to "wander" is to rest at offsets drawn from 0, 200 and so on to 7,800.

Nothing was wrong with:
- a plain wanderer, a huge `--stall`, an `--every` that's longer than it, and SIGTERM during a stall
- logs in hidden folders, named by `..`, deleted, or rotated by rename, by hard link or by savelog
- names that aren't UTF-8, or have a newline, and a path of 5,000 bytes
- 10,000 open files, odd descriptors, a dead process's /proc entries, and a storm of helpers at `--every 1ms`
- growth among 200,000 files in an output folder, and a folder of 20,000 that's moved away and back
- the watcher's own report under `--output . --follow`, watching itself, and several forms of TZ

Not tried: another user's process, a folder that can't be read, and a container.

### Bugs, worst first

**1. A job is called trapped while its output grows in every round, if a folder on the output's path looks temporary.**
- Input: a job writes 1,000 bytes to tmp/job42/score.pdf, and holds it open for 500 ms. In each round it then removes the file, rests at offset 4,096, writes the file 1,000 bytes larger with no pause, and rests at 8,192. Watch it with `--for 20s`.
- Right answer: "changing", with exit code 0, which is what the same job gets in work/job42. The file was seen open, keeps its real name, and passes its greatest size in every trip. Rule 8 says that this resets the suspicion "whatever its name looks like", and NOTES.md says that the 256 outputs most recently seen open are still measured.
- What it did: "trapped in this loop", with exit code 3, after about 7 seconds, with the file at 11,000 bytes. The report doesn't mention the file. That happened in 4 runs of 4, one of them at the default `--every`, and also with tmp/Violin.pdf. If the job wanders instead, `--stall 5s` says that it's going nowhere, and that the file last grew to 1,000 bytes.

**2. "Going nowhere" comes before the stall time has passed since the last new thing.**
- Input: a job adds 50 and then 90,000 bytes to a new tmp/Score.pdf, and turns five times between 2,000 and 4,000. It adds 100 bytes to tmp/Violin.pdf, turns three times, adds 100 more, turns twice, and then wanders. Each write holds its file open for 250 ms. Watch it with `--stall 5s`.
- Right answer: going nowhere no sooner than 5 seconds after the second addition, which is named as the last new thing (rule 13). By NOTES.md, growth more than a whole trip after the file was first seen is something new. The program agrees if it's stopped by `--for 7s`: it then says that Violin.pdf reached a new greatest size, 200, 970ms ago.
- What it did: "going nowhere", with exit code 5, between 3.3 and 3.8 seconds after that growth, in 3 runs of 3. It named Score.pdf as the last new thing, about 8s ago.

**3. A wandering job's short-lived scratch files end its stall, again and again.**
- Input: in round n a job opens a new tmp/Snx.ps (S1x.ps, S2x.ps and so on) and writes 100 bytes. It rests at six offsets drawn from 0, 200, 400 and 600, writes 100 more bytes, waits 250 ms, and closes and removes the file. So each file lives for 1.75 seconds. Watch it with `--stall 5s --follow --for 60s`.
- Right answer: going nowhere once, and again at the end, with exit code 5, which is what it gets with 40 offsets. NOTES.md says that a job with no loop has no trips to tell its scratch files by. README.md says that such files only make the verdict late by the life of one, unless each grows for the whole stall time.
- What it did: it went back and forth between "going nowhere" and "is changing", up to five times a minute, each time naming a scratch file's 200 bytes as a new greatest size. No loop was ever reported. It did so in 4 runs of 4, in 3 of 3 with eight offsets, and in 2 of 3 with twelve. Some watches ended on "changing", with exit code 0. One also contradicted itself, against rule 13: it said "going nowhere" at 21:52:06, and a second later that something new had happened at 21:52:03.

**4. `--log run.log` is refused in a folder whose name has a `|`.**
- Input: in a folder named `Bach | Suites` that holds run.log, watch any process with `--log run.log`.
- Right answer: the log is marked and the watch begins, as it does there with `--log '*.log'`. The user's pattern is a good one.
- What it did: exit code 2, with "…/Bach\ |\ Suites/run.log isn't a pattern: this syntax isn't supported". `--temp` and `--keep` do the same.

### Known gaps, for the owner to decide
Each was tried, and behaves as README.md or NOTES.md allows.
- **`--stall` doesn't stop the watch of a job that hangs.** With `--stall 4s --patience 2s`, a job that went still was only called unreadable, and the watch went on. Any stall time above the default patience of 30s is like that. So is a job that only writes to a marked log. This is the open question in NOTES.md.
- **A growing deleted file can be missed.** A wanderer had one nameless file of 1 MB, and added to a second at each rest. `--stall 3s` called it going nowhere. README.md offers `--keep` as the remedy, but `--keep '(deleted)'` doesn't help.
- **So can a run of small outputs with temporary names.** After a large tmp/Score.pdf, a wanderer wrote tmp/Part0.pdf, tmp/Part1.pdf and so on, for two seconds each. `--stall 5s` called it going nowhere. So was one that rewrote an output folder's files in turn, at their old sizes.
- **Long-lived scratch files hide a stall.** A wanderer whose scratch files each grew for four seconds was still "changing" after 25 seconds of `--stall 3s`.
- **A helper that's orphaned at once is never seen.** A job ran `system("worker > out/score.pdf &")`, and turned while it waited. It was called trapped while the file grew. NOTES.md implies this, but README.md doesn't warn of it.
- **`--log 'logs/*'` doesn't reach into subfolders,** though it's what README.md and the error message suggest for a folder of logs. logs/2027/run.txt hid a loop.
- **Wandering among very few offsets is taken for a loop that comes and goes.** With three offsets, rests of 100 ms and `--stall 2s --follow`, 50 seconds gave four "going nowhere" and eight "trapped" verdicts in one spell.

## 2027-01-07, at 7756c60, a second look
The code is as it was above, so those four bugs are still open. This review watched about 90 jobs, and looked mostly at shell scripts, long and nested loops, several output folders, and the end of a watch. Unless it says otherwise, each case uses `--every 50ms`, and its job has score.ly open and waits a second. A rest takes 250 ms, and to "turn" is to rest at offset 4,096 and then at 8,192.

Nothing was wrong with:
- output folders inside one another, reached through a link or /proc/PID/cwd, or with names that aren't UTF-8
- logs rotated by Python's RotatingFileHandler, or in folders with `!`, `+(`, brackets or spaces in their names
- a loop that stops after nine trips, two helpers that loop at different speeds, and `xz` run over and over
- a helper with a command line of 38 KB, and a wanderer watched for 150 seconds at `--every 1ms`
- SIGHUP under `nohup`, a huge `--every` or `--repeats`, and empty paths

Not tried, as before: another user's process, a folder that can't be read, and a container.

### Bugs, worst first

**5. Old files in one output folder hide the new pages in another, and the job is called trapped.**
- Input: tmp/Violin holds page-1.pdf to page-50.pdf, of 1,000 bytes each, and tmp/Viola is empty. In round n a job writes 900 bytes to tmp/Viola/page-n.pdf with no pause, and turns. Watch it with `--output tmp/Violin --output tmp/Viola --for 15s`.
- Right answer: "changing", with exit code 0, as it is with `--output tmp/Viola` alone. A file grew in every trip (rule 10), and by NOTES.md a folder's file is only temporary if it's masked below that folder.
- What it did: "trapped", with exit code 3, after 5.4 seconds, in 4 runs of 4. The same report says that tmp/Viola has 10 new files, and that the last new thing was an offset.

**6. A loop over 300 output pages isn't found.**
- Input: a job rewrites out/page-0.pdf to out/page-299.pdf in order, for ever. It writes 900 bytes to each, and holds it open for 100 ms, so a trip takes 30 seconds. Watch it with `--every 25ms --repeats 3 --for 330s`.
- Right answer: the loop, after about two minutes. Each step lasts for four samples, and nothing grows after the first trip. With 3% of the steps too brief to see, a loop over 100 pages is found in its fifth trip, and one over 300 offsets by its fourth.
- What it did: "changing, and no loop has repeated 3 times", with exit code 0, after 11 trips and up to five minutes with nothing new. That was so in 4 runs of 4, with and without brief steps. In faster runs with brief steps, `--output out` didn't help, and a loop over 250 pages was found once, after 12 trips, and missed once.

**7. A shell script's marked log hides its loop, if the script redirects a builtin.**
- Input: make a.ly and b.ly, and run this in bash. Watch it with `--log run.log --follow --for 100s`, at the default `--every`.

      exec >run.log 2>&1
      while :; do for f in a b; do
        exec 3<$f.ly
        for i in {1..50000}; do echo $i >/dev/null; done
        echo trying; sleep .5
      done; done

- Right answer: the loop after about 15 seconds, with a count that goes on rising, and exit code 3. The only file that grows is marked (rule 3), and /dev/null isn't a regular file.
- What it did: it said "/dev/null reached a new greatest size, 630", and the like, and started the count afresh, in 4 runs of 4. One first reported the loop after 83 seconds. The others called it over, and one of them ended on "changing", with exit code 0.
- Also: begin with `exec >run.log 2>/dev/null` instead, and run `mv run.log run.log.1` two seconds into the watch. NOTES.md says that the log stays marked. But run.log.1 was taken for a growing output, and no loop was reported in a minute, in 3 runs of 3.

**8. A healthy job is called trapped if its pages go to a folder named `proc`.**
- Input: in round n a job writes 900 bytes to data/proc/page-n.pdf, holds it open for 250 ms, and then rests with it closed. Watch it with `--for 15s`, with or without `--output data/proc`.
- Right answer: "changing", with exit code 0, as it is in data/done. `proc` is a common name for processed data, and nothing in README.md's account of temporary names would warn a user of it.
- What it did: "trapped", with exit code 3, writing `data/proc/page-*.pdf`. `--keep 'data/proc/*'` gets round it.

**9. A loop that has been reported, and never stops, turns into "changing".**
- Input: a job turns eight times and rests once at offset 6,000, over and over. Watch it with `--follow --for 35s`.
- Right answer: "trapped" to the end, with exit code 3. NOTES.md says that a loop is over once it has stopped turning for three trips and for the patience, and this job goes on exactly as before.
- What it did: it reported the loop at 10, 20 and 40 repeats. Then at 25 seconds it said "is changing, and no loop has repeated 10 times", with nothing new since the first second, and it ended with exit code 0. That was so in 4 runs of 4.

**10. A loop that replaces its output by way of `O_TMPFILE` isn't found.**
- Input: in each round a job opens a nameless file with `O_TMPFILE`, writes 900 bytes, links it in as `new`, and renames that to score.pdf. It holds it open for 250 ms more, closes it, and turns. Watch it with `--for 60s`.
- Right answer: the loop, with exit code 3. Its one output is always 900 bytes (rule 5).
- What it did: "changing", with exit code 0, in 3 runs of 3. It named growth within the last trip, as in "…/#9987610 (deleted) reached a new greatest size, 900". That's neither the file's path nor one of the names in NOTES.md, `(deleted)` and `(inode N)`.

**11. A loop over many outputs is printed at a length that nobody could read.**
- Input: the job of bug 6, with 40 pages that are held for 50 ms each. Watch it with `--every 10ms`.
- Right answer: about 50 lines, since each step writes one page, and no page is seen at another size.
- What it did: 1,608 lines. Each step also lists the other 39 pages as "has size 900", which buries the one that's being written. 100 pages took about 10,000 lines, and 250 took 62,530.

**12. After an interruption, a loop is printed twice over, with half its count.**
- Input: a job turns 20 times, rests for 100 ms at each offset 5,000 + 10 × (7i mod 16) for i from 0 to 15, and then turns for ever. Watch it with `--follow --for 25s`.
- Right answer: two steps, about once every 500ms, with about 26 repeats, or 46 if the earlier ones count.
- What it did: four steps (4,096, 8,192, 4,096, 8,192), "repeated 22 times", "about once every 1s", in 4 runs of 4.

**13. "Has ended" gives the wrong last new thing, or the wrong time for it.**
- Input: a job sleeps for three seconds, writes score.pdf and exits at once, under `--output score.pdf` and the default `--every`. Another moves to offset 500 after two seconds, and exits 14 seconds later, under `--every 10s`.
- Right answer: the first names score.pdf's growth, as it does under `--output .`. The second dates the offset from the sample that saw it, at least 7.5 seconds before the report.
- What it did: the first said "Nothing new has happened since the watch began". The second said "0ms ago", with the time of the report, in 2 runs of 2. Likewise a watch of 15 seconds, under `--every 20s`, said that it began "0ms ago".

**14. A familiar helper is named as something new.**
- Input: a bash script turns between two open files, and runs `sleep .01` twenty times with each. Watch it with `--follow --for 60s`.
- Right answer: `sleep` is never new after the first trip, since every one has the same command line.
- What it did: "it started sleep", with no argument, dated 4 seconds into one watch and 15 into another, out of three. By then it had seen `sleep .01` many times.

### Known gaps, for the owner to decide
Each was tried, and behaves as README.md or NOTES.md allows.
- **Five real trips can be reported as ten.** A job went round five offsets in the order ABACADAEBCBDBECDCEDE, 100 ms each, under `--every 20ms`. After five trips it was said to have repeated a loop of 15 steps 10 times. Each half of a real trip showed more than half of those steps, which is all that the claim behind rule 1 asks.
- **The first pass through a zip file is "going nowhere".** A reader goes to the index at the end first, so no later offset is new. `--stall 5s` reported a job that was reading each member in order. README.md only warns of a second pass.
- **A job that fills a SQLite database is called trapped.** It committed a small row every 500 ms, so the file grew less often than once in ten trips.
- **So is a script that runs the same command in one folder after another,** and writes each result in an instant. A helper's working folder isn't part of a state.
- **`--output 'out/*.pdf'` is accepted, and follows nothing.** The other three options take patterns, and this one gives no warning. A job that wrote a new page in each trip was called trapped.
- **A log that's rotated by copying and truncating hides a loop** under `--output . --log run.log`, since each copy is a new output.
