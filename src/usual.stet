// A state can't list every closed output, and those that just sit there have no part in a loop. So
// an output may have a usual size, and is then only in a state while it has departed from it. To
// settle an output is to make its present size the usual one.
//
// Two modules keep usual sizes. `Contents` does so for the files in output folders, and `Crowd` for
// the outputs that are followed because they were seen open. They differ in these rules:
//
//                     Contents                           Crowd
//   Its first size    is the usual one, so that an old   isn't, so it's in every state until
//                     file is in no state.               it's settled.
//   It's settled      when too many have departed, the   with all the others, when one of them
//                     oldest first.                      loses its place.
//   A size is usual   if it's the greatest yet.          if it's above the usual one.
//   Its growth        is one of the sample's findings.   puts it among one sample's files.
//   Many changes      may wait until they've stopped.    show at once.
import ./state { Departure, File, Sample }

// `size` is none while the output isn't there, and `usual` is none if it has no usual size.
pub data ClosedOutput { name: Text, size: Int?, usual: Int? = none }

pub fn ClosedOutput.add_to(take self, edit sample: Sample) {
  if @usual is some(usual) and @size != usual {
    sample.departures.push(Departure { name: @name, usual })
  }

  if @size is some(size) {
    sample.files.push(File { name: @name, access: :closed, size })
  }
}
