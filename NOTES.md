# Notes

## Open questions
- **How many repeats are required?** SPEC.md gives no number. It's 10 trips round the loop, counting the first, unless `--repeats` says otherwise.
- **How is a file marked as a log?** Only by `--log`. A name that ends in .log isn't enough, and nor is being standard output.
- **How many missed steps are tolerated?** A trip counts if more than half of the loop's steps were seen in it, in order.
- **Which names are temporary?** It's a guess from the name, which README.md describes, and which `--temp` and `--keep` correct.

## Rules that must always hold
1. I'm never told of a loop until it has really been seen the required number of times.
2. When an output grows larger than it has ever been, all that came before stops counting against my process.
3. A file that I marked as a log can't hide a loop, however much it grows.
4. A process that shows no change is called unreadable from outside, and is never said to be looping.
5. A loop is still found when some of its steps are missed, or its temporary files have new names each time.
6. Watching does nothing to my process or its files.
