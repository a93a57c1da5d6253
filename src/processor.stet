// The stages that one device is running. They take turns on its one processor.
import ./home { Slowdown }
import ./layout { Device }
import ./signals { Time }
import ./stages { Stage, Window, Worker }

// Frames that come during a job wait in `mail`, so that it ends on the sample that it started on.
data Job { stage: Stage, started_at: Time, mail: Window = Window.new(0) }

// A job only changes its worker as it ends, so a worker can be copied or stopped at any moment.
pub type Processor {
  device: Device,
  workers: [Worker?; 3],
  job: Job? = none,
  last_run: Stage? = none,
}

pub fn Processor.new(take device: Device) -> Processor {
  Processor { device, workers: [none, none, none] }
}

pub fn Processor.worker(self, stage: Stage) -> read Worker? { @workers[Int(stage)] }

pub fn Processor.start(edit self, stage: Stage, take worker: Worker) {
  require @device.cost(stage) is not none

  @workers[Int(stage)] = worker
}

pub fn Processor.stop(edit self, stage: Stage) {
  @workers[Int(stage)] = none
  if @job?.stage == stage { @job = none }
}

// The work for each sample, at full speed.
pub fn Processor.load_ms(self) -> Int {
  Stage.all.sum(stage => if @worker(stage) is none { 0 } else { @cost_ms(stage) })
}

fn Processor.cost_ms(self, stage: Stage) -> Int {
  @device.cost(stage) else panic("a stage only starts where it can run")
}

// Frames for a stage that isn't here are dropped. Their sender repeats them to its new host.
pub fn Processor.receive(edit self, stage: Stage, take window: Window) {
  if edit @job is some(job) and job.stage == stage {
    if window.is_newer_than(job.mail) { job.mail = window }
  } else if edit @workers[Int(stage)] is some(worker) {
    worker.receive(window)
  }
}

// Does the work that's due by now, up to the first stage with something new to send, and returns
// that stage and its output.
pub fn Processor.next_output(edit self, now: Time, slowdown: Slowdown) -> (Stage, Window)? {
  loop {
    job = @job.take() else Job { stage: try @most_urgent(), started_at: now }
    if now - job.started_at < @cost_ms(job.stage) * slowdown {
      @job = job
      return none
    }

    @last_run = job.stage
    edit worker = @workers[Int(job.stage)] else panic("a stage's job stops with it")
    has_output = worker.work()
    worker.receive(job.mail)
    if has_output { return (job.stage, worker.outbox) }
  }
}

// The stage whose next sample is the oldest, though none runs twice in a row while another waits.
// Otherwise mapping's backlog could hold up smoothing until recognition, on another device, had
// nothing to do. The samples would then go round in bursts, and never catch up.
fn Processor.most_urgent(self) -> Stage? {
  var best: ((Bool, Time), Stage)? = none
  for stage in Stage.all {
    frame = @worker(stage)?.pending() else continue
    rank = (@last_run == stage, frame.at)
    if not (best is some((best_rank, _)) and best_rank <= rank) { best = (rank, stage) }
  }

  best?.1
}
