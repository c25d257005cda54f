// The file that this session writes its work order to.
import io
import ./jumper { Jumper }
import ./plan { Plan }
import ./work_order { WorkOrder }

// How long to wait for another session that's writing the same file.
const time_to_wait = 5s

pub type OrderFile {
  path: Path,
  // The jumpers that the file is known to list, or none if it may say anything else.
  written: List<Jumper>? = [],
  // The order that this session reopened, or what it may have left in the file. A write that failed
  // may still have taken effect.
  own_texts: List<Text> = [],
}

// The file holds something that this session didn't reopen or put there.
pub data NotOurs {}

data NoFile {}
data Rehearsed {}

// Goes through a write as far as taking its turn, which needs a folder that can be written to.
pub fn rehearse_write(path: Path) {
  claim never uses files except [io.update]
  claim io.update.calls.size <= 1

  io.update(path, wait: time_to_wait, _ => {
    // So nothing is saved.
    claim fails

    fail Rehearsed {}
  }) catch Rehearsed(_) {}
}

pub fn OrderFile.new(path: Path) -> OrderFile {
  claim result.path == path and result.own_texts.is_empty()

  OrderFile { path }
}

// `found` is what the file held when it was opened, and `plan` is what the session starts with.
pub fn OrderFile.reopened(path: Path, found: WorkOrder, plan: Plan) -> OrderFile {
  claim result.path == path and result.own_texts == [found.text()]
  claim result.is_current(plan) == (work_order.text(plan) == found.text())
  claim every other: Plan {
    if result.is_current(other) { other.jumpers == plan.jumpers }
  }

  text = found.text()
  OrderFile {
    path,
    written: if work_order.text(plan) == text { plan.jumpers } else { none },
    own_texts: [text],
  }
}

// Whether the file lists this plan's jumpers. A plan that starts empty needs no file.
pub fn OrderFile.is_current(self, plan: Plan) -> Bool {
  @written is some(jumpers) and jumpers == plan.jumpers
}

pub fn OrderFile.write(edit self, plan: Plan) {
  claim succeeds == @is_current(plan)

  // A plan with any other jumpers counts as unwritten, so quitting can't drop it without asking.
  claim every other: Plan {
    if @is_current(other) { other.jumpers == plan.jumpers }
  }

  claim if succeeds { @own_texts == [work_order.text(plan)] } else { @written is none }
  claim succeeds == (io.update returned _ or io.save_new returned _)
  claim before io.update(path, _, _, _) { path == old @path }
  claim before io.save_new(path, saved, _) {
    path == old @path and saved == work_order.text(plan).bytes
  }

  claim io.update.calls.size <= 1
  claim never uses files except [io.update, io.save_new]

  // Nothing more counts as the session's own unless it has tried to write it.
  claim every own in @own_texts { own == work_order.text(plan) or (old @own_texts).has(own) }

  text = work_order.text(plan)
  @written = none
  io.update(@path, wait: time_to_wait, found => {
    claim succeeds == any own in old @own_texts { found == own.bytes }
    claim if succeeds { result == text.bytes }

    bytes = found else fail NoFile {}
    if not @own_texts.any(own => own.bytes == bytes) { fail NotOurs {} }
    @own_texts.push_unique(text)
    copy text.bytes
  }) catch NoFile(_) {
    // An update would replace a file that another program made after it had looked.
    io.save_new(@path, text, wait: time_to_wait) catch e {
      if e.reason is :exists { fail NotOurs {} }
      @own_texts.push_unique(text)
      fail e
    }
  }

  (@written, @own_texts) = (plan.jumpers, [text])
}
