// The file that this session writes its work order to.
import io
import ./jumper { Jumper }
import ./plan { Plan }
import ./work_order

pub type OrderFile {
  path: Path,
  // The jumpers that the file is known to list, or none after a write that failed.
  written: List<Jumper>? = [],
  // What this session may have left in the file. A write that failed may still have taken effect.
  own_texts: List<Text> = [],
}

// The file holds something that this session didn't put there.
pub data NotOurs {}

pub fn OrderFile.new(path: Path) -> OrderFile { OrderFile { path } }

// Whether the file lists this plan's jumpers. A plan that starts empty needs no file.
pub fn OrderFile.is_current(self, plan: Plan) -> Bool {
  @written is some(jumpers) and jumpers == plan.jumpers.values
}

pub fn OrderFile.write(edit self, plan: Plan) {
  claim succeeds == @is_current(plan)

  text = work_order.text(plan)
  @written = none
  io.update(@path, wait: 5s, found => {
    if found is some(bytes) and not @own_texts.any(own => own.bytes == bytes) { fail NotOurs {} }
    @own_texts.push_unique(text)
    copy text.bytes
  })

  (@written, @own_texts) = (plan.jumpers.values, [text])
}
