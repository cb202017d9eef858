// One memory card, on its way from camera to backup to reuse.
import ./footage { Job }

pub table State | label: Str {
  ready         | "Ready"
  in_camera     | "In camera"
  waiting       | "Waiting"
  copying       | "Copying"
  checking      | "Checking"
}

// The footage on a card, and how far its backup has got.
pub type Backup {
  pub readonly day: Int,
  pub readonly job: Job,
  pub readonly made: Size = 0,
  pub readonly checked: Size = 0,
  // The seconds that have gone into the copy or the check that's under way.
  into_pass: Size = 0,
}
  claim @checked <= @made <= @job.copies
  claim @made == @checked or @made == @made_by_round()
  claim if @job.is_at_once { @checked == 0 or @is_done() }
  claim @into_pass < @pass_seconds()
  claim if @is_done() { @into_pass == 0 }

pub fn Backup.is_done(self) -> Bool { @checked == @job.copies }

fn Backup.is_checking(self) -> Bool { @made > @checked }

fn Backup.pass_seconds(self) -> Int {
  if @is_checking() { @job.check_seconds } else { @job.copy_seconds }
}

// How many copies there will be when the present round is over.
pub fn Backup.made_by_round(self) -> Int {
  if @job.is_at_once { @job.copies } else { @checked + 1 }
}

pub fn Backup.seconds_left(self) -> Int {
  copied = if @is_checking() { @job.copy_seconds } else { 0 }
  @job.seconds_for(@job.copies - @checked) - copied - @into_pass
}

fn Backup.work(edit self, seconds: Size) -> Size {
  require not @is_done()

  rest_of_pass = @pass_seconds() - @into_pass
  if seconds < rest_of_pass {
    @into_pass += seconds
    return seconds
  }

  @into_pass = 0
  if @is_checking() { @checked = @made } else { @made = @made_by_round() }
  rest_of_pass
}

// `camera` is a position in the plan, and `number` counts that camera's cards from 1.
pub data CardId { camera: Size, number: Int }

// A card keeps its last backup until it's used again, and has none before its first use.
pub type Card {
  pub readonly id: CardId,
  pub readonly state: State = :ready,
  pub readonly backup: Backup? = none,
}
  // A card that has been used is ready only when every copy has been made and checked.
  claim match @backup {
    none => @state is :ready
    some(it) => (@state is :ready) == (it.made == it.job.copies and it.checked == it.job.copies)
  }

pub fn Card.new(id: CardId) -> Card { Card { id } }

// The generator time that the card needs before it's ready.
pub fn Card.seconds_left(self) -> Int {
  claim result >= 0 and (result == 0) == (@state is :ready)

  @backup?.seconds_left() else 0
}

pub fn Card.unsafe_megabytes(self) -> Int {
  if @state is :ready { 0 } else { @backup?.job.megabytes else 0 }
}

pub fn Card.record(edit self, day: Int, job: Job) {
  // Nothing is ever recorded over footage that isn't safe.
  proved require @state is :ready
  claim @state is :in_camera and @seconds_left() == job.seconds()
  claim @id == old @id and @backup?.job == job and @backup?.day == day

  @backup = Backup { day, job }
  @state = :in_camera
}

// Puts the card in the queue, either back from the field or when the generator stops.
pub fn Card.set_aside(edit self) {
  proved require @state is not :ready

  @state = :waiting
}

// Starts the card's next copy or check, or goes on with one that the generator cut short.
pub fn Card.start_pass(edit self) {
  proved require @state is not :ready

  @state = if @backup?.is_checking() == true { :checking } else { :copying }
}

// Works on the card until its pass is over or the time is up, and returns the seconds used.
pub fn Card.work(edit self, seconds: Size) -> Size {
  proved require @state is :copying | :checking
  claim result <= seconds and (result > 0) == (seconds > 0)

  // There's no short cut to being ready: every second of the job has to be worked.
  claim @seconds_left() == old @seconds_left() - result
  claim @backup?.job == old @backup?.job

  edit backup = @backup else panic("A card that isn't ready has a backup.")
  used = backup.work(seconds)
  @state = if backup.is_done() { :ready } else { :waiting }
  used
}
