# Notes

## Open questions
None.

## Rules that must always hold
1. I'm never told of a loop until it has really been seen the required number of times.
2. When an output grows larger than it has ever been, all that came before stops counting against my process, unless I marked it as a log. One that goes on growing, or is made again larger in every round, does so whatever its name looks like and wherever it's kept.
3. A file that I marked as a log can't hide a loop, however much it grows and however my job redirects its output.
4. A process that shows no change is called unreadable from outside, and is never said to be looping.
5. A loop is still found when some of its steps are missed, or its temporary files have new names each time.
6. Watching does nothing to my process or its files.
7. A job that's seen to reach something new in most of its rounds is never called trapped.
8. The watcher's own writing never changes its verdict.
9. However large my output folder is, I'm never told of a loop while the folder holds a file that grew during that loop's counted trips. Naming a second output folder never hides growth in the first.
10. Files that just sit in an output folder never hide a loop, nor make a still process look busy.
11. With `--stall`, a job that wanders among the same files and offsets is reported once the time is up, even if no loop can be found.
12. I'm never told that a job is going nowhere until the `--stall` time has passed with nothing new.

## Other rules
- A loop needs 10 trips, counting the first, unless `--repeats` says otherwise. A trip counts if more than half of the loop's steps were seen in it, in order. If its misses or odd glimpses fall into a pattern, so that another loop fits the samples as well, the report may wait until they no longer do.
- A sample that catches a job between two steps of its loop, with one of their outputs still empty or one of their helpers just starting, doesn't hide the loop. What's new in it is still something new.
- Only `--log` marks a log. A name that ends in .log isn't enough, and nor is being standard output.
- Which names are temporary is a guess, which README.md describes. It misses a random part that has only small letters, or an underscore before its first digit, and `--temp` is the remedy.
- Process numbers in the system's own /proc are masked, in a helper's command too. Any other folder named proc is an ordinary one.
- Helpers are all of the process's descendants, told apart by their command lines. Their files count as the process's. One that was seen stays a helper after its parent exits.
- A thread's id stands for its whole process.
- Only regular files and folders are in a state. An output is a regular file that's open for writing.
- A file with no name left is called `(deleted)`, which `--log` can mark. One with no path from here is called `(inode N)`.
- A log that's open stays marked if it's removed, or given a name that begins with its own, such as run.log.1. Under any other name it's an ordinary output, and so is a log that was moved before the watch saw it. It stays marked through samples that miss it, except that a removed one then has to be open for writing alone, as a shell's `>` and `>>` leave it. Otherwise it's taken for a scratch file that got the log's inode.
- One file's size or offset is never given to another. A descriptor that's redirected too fast to be read is left out of that sample.
- Links and `..` in a pattern are resolved when the watch begins, as far along the path as it exists then.
- A `--temp` or `--keep` pattern that matches a folder on a path decides for that folder's name alone, and `--keep` wins if both match. The names above and below it are judged by themselves. A file that matches `--keep` keeps its whole path. Files that match one `--temp` pattern are one name, unless they're in different folders that are kept.
- `--log` refuses a folder that exists when the watch begins, or a link to one, with exit code 2.
- In a helper's command, `--temp` and `--keep` apply to each word, and to a path inside one that follows a one-letter option or is set off by one of `= : , ; < > " '`. A path is taken as it's written there, and ends at a space. An option before a `--temp` path is still shown, unless the pattern names the option too.
- An output that passes its own greatest size, under its real name, more than a whole trip after it was first seen as an output is something new, and only the trips since then count. A whole trip has passed if the loop was seen to come round to the same step, or for a file that's older than the loop, if its usual time has passed. Otherwise outputs that share a temporary name share one greatest size, and so do all deleted files.
- What the watcher writes to a file is never growth, a change or something new, even to a process that reads that file. Its sizes and offsets are shown without the reports. A process that doesn't append may write over a report, which is growth too, unless it stops exactly at that report's end.
- An output that's seen for the first time has grown, unless it's empty or was in an output folder when the watch began.
- The 256 outputs that were most recently seen open are still measured after they're closed, and so is every `--output`. Logs have 256 places of their own, and so do the outputs with temporary names that were most recently removed, which count again if they come back. Files in an output folder take none of these places.
- Outputs that have lost their places are measured in turn, 32 in each sample, and only their growth counts. A verdict doesn't wait for them.
- Whenever an output that isn't temporary loses its place, the sizes of the rest become their usual ones. From then on, as in an output folder, a loop's steps show only those of them that change.
- `--output` follows its path as whatever it is at the time, a file or a folder. Every regular file in a folder is an output, at any depth, whoever writes it. Links inside it aren't followed.
- In an output folder, a file's size when the watch begins is its greatest so far. A new empty file is something new, but isn't growth. Shrinking a file, removing it, or making it again no larger than it has been is only a change.
- No file outside an output folder can hide growth or a new empty file in it, even if their paths are masked alike. Where output folders are inside one another, a file belongs to the innermost.
- Up to 256 of the files in output folders are measured in every sample. Others may be measured less often, and their growth dated from when it was found. All are measured before a verdict is printed.
- A loop's steps show only those of a folder's closed files that change during the loop. When several change together, and not for the first time, the steps show it from the sample after they've stopped.
- A folder's closed temporary files count as growth and as a change, but aren't steps of a loop. They become steps once ten samples have found one with no other change, or three times as many as in any earlier step. Removing one isn't a change. A name is only temporary in this sense if it's masked below the output folder.
- A job that shrinks or removes another of a folder's files in each trip isn't in a loop, since its states differ.
- A new empty file in a large folder counts for the trip that it came in, going by the file's change time, even if it's found later.
- Files that can't be listed or measured for a while haven't changed, and aren't counted. If that was so when the watch began, they're new when they're first found.
- A log that was seen in an output folder, or open, stays marked when it's rotated there to a name that begins with its own, even if it's closed.
- Every verdict has a line for each output folder that exists, once and in the order given. It counts the regular files now in it, apart from marked logs, and those whose paths weren't there when the watch began. It says so if some folders couldn't be listed.
- "Something new" is a new greatest size, a file or a helper that hasn't been seen, or an offset outside the range seen in that file. Only the first resets the suspicion.
- For every `--repeats` N, no loop is reported while more than half of its latest N trips showed something new. What's new between two trips is counted with the earlier ones and then with the later ones, and either count holds the loop back. So do the N trips before the latest, if that one lacks a step.
- Something new in only a third of the trips doesn't hold a loop back. So a job that turns between two offsets three times for each new record is called trapped.
- Offsets that creep within the range already seen aren't new. They're recognized as progress after a few rounds, which needs a `--repeats` of at least 7. Records that are visited in no order may be called a loop, and a loop that's only glimpsed in many files may be slow to be found.
- Moving forward through a file counts as one step, shown as "offset A to B", if it covers about the same stretch in each repeat: each end has to be within one and a half times the longest move between two samples. It stops counting as the same step while either end, in any one file, has moved the same way five times in a row. A pass in which the process stayed at something new for two samples is never the same step as another.
- A loop is over once it has stopped turning for three of its trips and for the patience. Until then, a slow loop that stands still isn't called unreadable.
- An unreadable process is described once for each still spell, and the watch goes on. If the watch stops before any change was seen, the process is unreadable however short the watch was.
- With `--follow`, a loop is printed again each time that its count doubles, and a verdict is printed when it's over. Unless something new has ended it, "changing" waits until the loop hasn't been found for three of its trips.
- Once the `--stall` time has passed with nothing new, a job is going nowhere, unless it's in a loop or unreadable. So one that has never changed, or has been still for the patience, stays unreadable, and the watch goes on. It's going nowhere as soon as it changes in a way that isn't new. One that has been still for less than the patience is going nowhere.
- A sample is taken and judged when the `--stall` time is up, however long `--every` is.
- With `--follow`, "going nowhere" is printed once for each spell with nothing new, and "changing" when something new ends it, even if the job was unreadable in between. It's only printed again in the same spell as the verdict that a loop is over, or as the last verdict.
- A job with no loop has no trips to tell its scratch files by. So with `--stall`, an output that shares a temporary name is also something new when it passes its own greatest size at least the `--stall` time after it was first seen. One that does so sooner may yet go on growing (rule 2), so "going nowhere" is put off by its age at that growth, but not beyond the `--stall` time after it. Only the longest such delay counts, and growth that comes after the time is up causes none.
- Growth that a verdict has named as the last new thing starts the `--stall` time afresh, even if the loop by whose trips it counted is then lost.
- When the different states since the last growth take about 64 MB, the history starts afresh, and so does any count of repeats. Greatest sizes are kept.
- After SIGINT, SIGTERM or SIGHUP it prints the verdict, and then ends by that signal. It has 5 seconds for that, or a minute with `--output`, since a folder has to be measured first.
