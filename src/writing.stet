// Writes a converted recording to its draft, with all the cores at work.
//
// A run that's killed leaves its draft behind, perhaps at full size. So that file has zeros
// in place of its signature, and is no DCD to any reader, until all the rest is on the disk.
import cores
import io
import tasks
import ./dcd
import ./drafts { Draft }
import ./output { Buffers, DamagedEarlier, Output }
import ./recording { Unreadable }

// Once this succeeds, the whole recording is on the disk, and the draft is ready to be committed.
// `meanwhile` is other work, which one core does first.
pub fn write_draft(job: Output, draft: Draft, meanwhile: concurrent fn() fails io.Error) {
  if job.segment_count() > 1 {
    write_on_cores(job, draft, meanwhile)
  } else {
    meanwhile()
    write_in_order(job, draft)
  }

  job.refuse_if_changed()
  draft.sync()
  draft.write_at(0, job.header.signature())
  draft.sync()
}

fn write_in_order(job: Output, draft: Draft) {
  var buffers = job.new_buffers()
  for segment in 0..job.segment_count() { write_unsigned(job, segment, edit buffers, draft) }
}

const no_signature = [u8(0); dcd.signature_bytes]

fn write_unsigned(job: Output, segment: Size, edit buffers: Buffers, draft: Draft) {
  job.write_segment(segment, edit buffers, (at, bytes) => {
    withheld = (dcd.signature_bytes - at).clamp(0, bytes.size)
    if withheld > 0 { draft.write_at(at, no_signature[..withheld]) }
    draft.write_at(at + withheld, bytes[withheld..])
  })
}

// The system takes one write to a file at a time, so more cores than this would only wait.
const max_writers = 3

fn write_on_cores(job: Output, draft: Draft, meanwhile: concurrent fn() fails io.Error) {
  draft.reserve(job.size())
  writers = min(cores.count(), max_writers)
  with Segments = Progress { count: job.segment_count() } {
    cores.each(writers + 1, core => {
      if core == writers { return keep_syncing(draft) }
      if core == 0 {
        meanwhile() catch e { Segments.stop(before_all_segments, :unwritable(e)) }
      }

      write_segments(job, draft)
    })

    match Segments.first_failure() {
      some(:damaged(e)) => fail e
      some(:damaged_earlier(e)) => fail e
      some(:unreadable(e)) => fail e
      some(:unwritable(e)) => fail e
      none => {}
    }
  }
}

type Failure =
  | damaged(dcd.Error)
  | damaged_earlier(DamagedEarlier)
  | unreadable(Unreadable)
  | unwritable(io.Error)

// Segments are handed out in order, and one that's begun is finished even if another fails. So the
// failure that's kept is the one that a single core would have met.
type Progress { count: Size, begun: Size = 0, failure: (Int, Failure)? = none }

const before_all_segments = -1

locked port Segments = Progress { begin_next, begun_unless_over, stop, first_failure }

fn Progress.begun_unless_over(self) -> Size? {
  if @begun < @count and @failure is none { @begun } else { none }
}

fn Progress.begin_next(edit self) -> Size? {
  segment = try @begun_unless_over()
  @begun += 1
  segment
}

fn Progress.stop(edit self, segment: Int, take failure: Failure) {
  if @failure is some((earlier, _)) and earlier <= segment { return }
  @failure = (segment, failure)
}

fn Progress.first_failure(self) -> Failure? { (try @failure).1 }

fn write_segments(job: Output, draft: Draft) {
  var buffers = job.new_buffers()
  while Segments.begin_next() is some(segment) {
    write_unsigned(job, segment, edit buffers, draft) catch e {
      Segments.stop(segment, match e {
        dcd.Error(problem) => :damaged(problem)
        DamagedEarlier(problem) => :damaged_earlier(problem)
        Unreadable(problem) => :unreadable(problem)
        io.Error(problem) => :unwritable(problem)
      })
    }
  }
}

const segments_between_syncs = 4

// Keeps the disk busy from the start, so that the last sync has little left to wait for.
fn keep_syncing(draft: Draft) {
  var synced = 0
  while Segments.begun_unless_over() is some(begun) {
    if begun - synced >= segments_between_syncs {
      draft.sync() catch e { Segments.stop(begun, :unwritable(e)) }
      synced = begun
    } else if tasks.sleep(250us) is not :woke {
      return
    }
  }
}
