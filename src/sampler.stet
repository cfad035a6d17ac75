// Takes whole samples: the process and its helpers, its closed outputs and its output folders.
// Ctrl-C doesn't cut one short, since the last verdict rests on it.
import tasks
import ./family { Family }
import ./folders { Folders }
import ./named { NamedOutputs }
import ./names { Naming }
import ./outputs { Outputs }
import ./own_writing { OwnWriting }
import ./proc
import ./state { Sample }
import ./walk { Look }

pub type Sampler {
  pub readonly family: Family,
  pub readonly folders: Folders,
  pub own: OwnWriting,  // Whatever prints a report has to note it here.
  named: NamedOutputs,
  outputs: Outputs = Outputs.new(),
  naming: Naming,
}

// This goes through the whole of each output folder, so it may take a while.
pub fn Sampler.new(family: Family, output_paths: [Path], naming: Naming) -> Sampler {
  tasks.uncanceled(forever, () => {
    var own = OwnWriting.new(proc.own_output()?.id), named = NamedOutputs.new(output_paths)
    folders = Folders.new(named.resolve().folders, naming, edit own)
    Sampler { family, folders, own, named, naming }
  })
}

// Returns none once the process has ended.
pub fn Sampler.take_sample(edit self, look: Look) -> Sample? {
  tasks.uncanceled(forever, () => {
    var sample = @family.sample(@naming, edit @own) else return none
    targets = @named.resolve()
    @outputs.add_to(edit sample, targets, @naming, edit @own)
    @folders.add_to(edit sample, targets.folders, look, @naming, edit @own)
    sample
  })
}

// Samples the folders of a process that has ended, since a job often writes its last output just
// before that.
pub fn Sampler.sample_remains(edit self, look: Look) -> Sample {
  tasks.uncanceled(forever, () => {
    var sample = Sample {}
    last = Look { ..look, reach: :everything }
    @folders.add_to(edit sample, @named.resolve().folders, last, @naming, edit @own)
    sample
  })
}
