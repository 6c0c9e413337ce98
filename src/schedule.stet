// Decides which thumbnails to start and which to abandon.
import ./fingerprint { Fingerprint }
import ./panel { ExportedFile }

pub type JobLimit = Int where it >= 1

pub type Schedule {
  max_running: JobLimit,
  // The drawings that still need a thumbnail, in story order. That includes those being worked on.
  wanted: List<ExportedFile> = [],
  running: Set<Fingerprint> = Set(),
  // The runs that were told to stop. Each counts as running until it has ended.
  abandoned: Set<Fingerprint> = Set(),
}
  claim @running.size <= @max_running

pub fn Schedule.new(max_running: JobLimit) -> Schedule { Schedule { max_running } }

// Replaces what's wanted, and returns the runs that are now obsolete.
pub fn Schedule.want(edit self, take files: List<ExportedFile>) -> List<Fingerprint> {
  claim every drawing: Fingerprint {
    result.has(drawing)
      == (@running.has(drawing) and not (old files).any(file => file.drawing == drawing))
  }

  claim @running == old @running and result.all(drawing => @abandoned.has(drawing))

  obsolete = @running.keys().filter(drawing => not files.any(file => file.drawing == drawing))
  @abandoned.extend(obsolete)
  @wanted = files
  obsolete
}

pub fn Schedule.start_next(edit self) -> ExportedFile? {
  // Two runs on one drawing would write the same file.
  claim if result is some(file) {
    not (old @running).has(file.drawing) and @running.has(file.drawing)
  }

  claim (result is not none)
    == old (@running.size < @max_running and @wanted.any(file => not @running.has(file.drawing)))

  claim every drawing in old @running { @running.has(drawing) }

  if @running.size == @max_running { return none }
  next = copy try @wanted.first_where(file => not @running.has(file.drawing))
  @running.add(next.drawing)
  next
}

pub type Ending = finished | abandoned

// An abandoned run doesn't count, so its drawing is started again if it's been wanted since.
pub fn Schedule.end(edit self, drawing: Fingerprint) -> Ending {
  claim every other: Fingerprint {
    @running.has(other) == (other != drawing and (old @running).has(other))
  }

  claim (result is :abandoned) == (old @abandoned).has(drawing)

  @running.swap_remove(drawing)
  if @abandoned.swap_remove(drawing) { return :abandoned }
  @wanted.retain(file => file.drawing != drawing)
  :finished
}
