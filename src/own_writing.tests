import ./state { File }

const nohup = FileId { device: 1, inode: 7 }

// nohup.out, as Linux keeps it. The job's descriptor is the first, and the watcher's the last, so
// they share it if there's only one.
data Descriptor { appends: Bool, offset: Int = 0 }
data Shared { size: Int, descriptors: List<Descriptor> }

fn Shared.write(edit self, by: Size, length: Int) {
  edit descriptor = @descriptors[by]
  descriptor.offset = (if descriptor.appends { @size } else { descriptor.offset }) + length
  @size = max(@size, descriptor.offset)
}

fn Shared.seen(self, by: Size) -> OpenFile {
  file = File {
    name: "/m/nohup.out",
    access: :writing,
    offset: @descriptors[by].offset,
    size: @size,
  }

  OpenFile { file, id: nohup }
}

fn Shared.report(edit self, edit own: OwnWriting, length: Int) {
  watcher = @descriptors.size - 1
  before = @seen(watcher)
  @write(watcher, length)
  own.note(before, @seen(watcher), length)
}

fn Shared.sample(self, edit own: OwnWriting) -> File {
  var files: List<OpenFile> = [@seen(0)]
  own.discount(edit files)
  files[0].file
}

type Length = Int where 1 <= it <= 9
type Event = report(Length) | write(Length) | empty

fn nohup_out(size: Int, job_appends: Bool, watcher_appends: Bool?) -> Shared {
  var descriptors: List<Descriptor> = [Descriptor { appends: job_appends }]
  if watcher_appends is some(appends) { descriptors.push(Descriptor { appends }) }
  Shared { size, descriptors }
}

test "a report never changes a sample, whatever came before it" (
  size: Length,
  job_appends: Bool,
  watcher_appends: Bool?,
  events: List<Event>,
) {
  var file = nohup_out(size, job_appends, watcher_appends), own = OwnWriting.new(nohup)
  for event in events {
    before = file.sample(edit own)
    match event {
      :write(length) => file.write(0, length)
      :empty => file.size = 0
      :report(length) => {
        file.report(edit own, length)
        expect file.sample(edit own) == before
      }
    }
  }
}

test "a job that appends is seen just as it would be with no reports" (
  size: Length,
  watcher_appends: Bool?,
  events: List<Event>,
) {
  var file = nohup_out(size, true, watcher_appends), own = OwnWriting.new(nohup)
  var alone = copy file
  for event in events {
    expect file.sample(edit own) == alone.seen(0).file
    match event {
      :report(length) => {
        // Two offsets that are equal by chance look like one, and then a gap is taken for the
        // job's.
        if file.descriptors is [job, watcher]
            and job.offset == watcher.offset
            and job.offset > file.size {
          return
        }

        file.report(edit own, length)
      }
      :write(length) => {
        file.write(0, length)
        alone.write(0, length)
      }
      :empty => {
        file.size = 0
        alone.size = 0
      }
    }
  }
}

test "each write of a job that doesn't append is growth, even over a report" {
  var file = nohup_out(0, false, each(none, true, false)), own = OwnWriting.new(nohup)
  length = each(2, 30, 1000)
  for round in 0..40 {
    before = file.sample(edit own)
    if round % 20 == 0 { file.report(edit own, 101) }
    file.write(0, length)
    expect file.sample(edit own).size > before.size
  }
}

test "a file that the reports don't go to is left as it is" {
  var file = nohup_out(5, true, none), own = OwnWriting.new(nohup)
  file.report(edit own, 100)
  other = OpenFile { ..file.seen(0), id: FileId { device: 1, inode: 8 } }
  var files: List<OpenFile> = [other]
  own.discount(edit files)
  expect files == [other] and own.size_of(other.id, 105) == 105
}
