# Notes

## Open questions
None.

## Rules that must always hold
1. I'm never told of a loop until it has really been seen the required number of times.
2. When an output grows larger than it has ever been, all that came before stops counting against my process, unless I marked it as a log. One that goes on growing, or is made again larger in every round, does so whatever its name looks like and wherever it's kept.
3. A file that I marked as a log can't hide a loop, however much it grows and however my job redirects its output.
4. A process that shows no change is called unreadable from outside, and is never said to be looping.
5. A loop is still found when some of its steps are missed, or its temporary files have new names each time.
6. Watching does nothing to my process or its files.
7. A job that's seen to reach something new in most of its rounds is never called trapped.
8. The watcher's own writing never changes its verdict.
9. However large my output folder is, I'm never told of a loop while the folder holds a file that grew during that loop's counted trips. Naming a second output folder never hides growth in the first.
10. Files that just sit in an output folder never hide a loop, nor make a still process look busy.
11. With `--stall`, a job that wanders among the same files and offsets is reported once the time is up, even if no loop can be found.
12. I'm never told that a job is going nowhere until the `--stall` time has passed with nothing new.

## Other rules
These are the ones that neither SPEC.md nor README.md gives.

### Processes and files
- Helpers are all of the process's descendants, told apart by their command lines. Their files count as the process's. One that was seen stays a helper after its parent exits.
- A thread's id stands for its whole process.
- Only regular files and folders are in a state. An output is a regular file that's open for writing.
- A file with no name left is called `(deleted)`, which `--log` can mark. One with no path from here is called `(inode N)`.
- One file's size or offset isn't given to another, so a descriptor that's redirected too fast to be read is left out of that sample.

### Patterns and logs
- Links and `..` in a pattern are resolved when the watch begins, as far along the path as it exists then. That's also when `--log` refuses a folder, or a link to one.
- If `--temp` or `--keep` matches a folder, the names above and below it are judged by themselves. A file that matches `--keep` keeps its whole path. Files that match one `--temp` pattern stay apart if they're in different folders that are kept.
- In a helper's command, `--temp` and `--keep` apply to each word, and to a path inside one that follows a one-letter option or is set off by one of `= : , ; < > " '`. A path is taken as it's written there, and ends at a space. An option before a `--temp` path is still shown, unless the pattern names the option too.
- Only `--log` marks a log. A name that ends in .log isn't enough, and nor is being standard output.
- A log that's open stays marked if it's removed, or given a name that begins with its own, such as run.log.1. A closed one stays marked if it gets such a name in an output folder. Under any other name it's an ordinary output, and so is a log that was moved before the watch saw it.
- A log stays marked through samples that miss it, except that a removed one then has to be open for writing alone, as a shell's `>` and `>>` leave it. Otherwise it's taken for a scratch file that got the log's inode.
- A file that the reports go to has its sizes and offsets shown without them, even for a process that reads it. A process that doesn't append may write over a report, which is growth, unless it stops exactly at that report's end.

### Outputs
- An output that's seen for the first time has grown, unless it's empty or was in an output folder when the watch began.
- Growth under a file's real name after a whole trip is something new, and only the trips since then count. A whole trip has passed if the loop was seen to come round to the same step, or for a file that's older than the loop, if its usual time has passed.
- A file that `--output` names is measured in every sample. Logs have 256 places of their own among the closed outputs, and files in an output folder take none.
- Only growth counts in an output that has lost its place, and a verdict doesn't wait for its turn.
- Whenever an output that isn't temporary loses its place, the sizes of the rest become their usual ones. From then on, a loop's steps show only those of them that change.

### Output folders
- `--output` follows its path as whatever it is at the time, a file or a folder. Where output folders are inside one another, a file belongs to the innermost.
- No file outside an output folder can hide a new empty file in it, even if their paths are masked alike.
- Growth in a large folder is dated from when it was found. A new empty file counts for the trip that it came in, going by its change time.
- A loop's steps show only those of a folder's closed files that change during the loop. When several change together, and not for the first time, the steps show it from the sample after they've stopped.
- A folder's closed temporary files count as growth and as a change, but aren't steps of a loop. They become steps once ten samples have found one with no other change, or three times as many as in any earlier step. Removing one isn't a change. A name is only temporary in this sense if it's masked below the output folder.
- A job that shrinks or removes another of a folder's files in each trip isn't in a loop, since its states differ.
- Files that can't be listed or measured for a while haven't changed, and aren't counted. If that was so when the watch began, they're new when they're first found.
- A verdict lists each output folder that exists once, in the order given. Its line counts the regular files now in it, apart from marked logs, and those whose paths weren't there when the watch began. It says so if some folders couldn't be listed.

### Loops
- The first trip counts as a repeat. If a loop's misses or odd glimpses fall into a pattern, so that another loop fits the samples as well, the report may wait until they no longer do.
- A sample that catches a job between two steps of its loop, with one of their outputs still empty or one of their helpers just starting, doesn't hide the loop. What's new in it is still something new.
- What's new between two trips is counted with the earlier ones and then with the later ones, and either count can hold the loop back. So can the trips before the latest, if that one lacks a step.
- Offsets that creep within the range already seen are recognized as progress after a few rounds, which needs a `--repeats` of at least 7.
- Moving forward through a file is one step. It stops counting as the same step while either end, in any one file, has moved the same way five times in a row. A pass in which the process stayed at something new for two samples is never the same step as another.
- A slow loop that stands still isn't called unreadable until it has stopped for three of its trips and for the patience.
- When the different states since the last growth take about 64 MB, the history starts afresh, and so does any count of repeats. Greatest sizes are kept.

### Stalls
- A sample is taken and judged when the `--stall` time is up, however long `--every` is.
- A young temporary file's growth never puts the verdict off beyond the `--stall` time after that growth. Only the longest such delay counts, and growth that comes after the time is up causes none.
- Growth that a verdict has named as the last new thing starts the `--stall` time afresh, even if the loop by whose trips it counted is then lost.

### When a verdict is printed
- An unreadable process is described once for each still spell, which doesn't end a stall. If the watch stops before any change was seen, the process is unreadable however short the watch was.
- With `--follow`, a loop is printed again each time that its count doubles, and a verdict is printed when it's over. Unless something new has ended it, "changing" waits until the loop hasn't been found for three of its trips.
- After SIGINT, SIGTERM or SIGHUP it prints the verdict, and then ends by that signal. It has 5 seconds for that, or a minute with `--output`, since a folder has to be measured first.
