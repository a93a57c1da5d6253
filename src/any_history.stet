// The proof that no history of moves, restarts and lost messages invents a press. It runs the real
// workers, and lets the devices and the network do with them anything that they could.
part of stages

// The numbers are positions among all the workers and messages that there have been. A worker that
// dies is one that never works again, and a lost message is one that's never delivered.
pub type Event =
  | sense(Time)
  | restart_sensors
  | start(Stage)
  | duplicate(worker: Size)
  | shorten(message: Size, count: Size)
  | deliver(message: Size, worker: Size)
  | work(worker: Size)

// `position` is that of its signals in a Turn, so the pad is sent those at 3.
data Sent { position: Size, window: Window }

data Running { stage: Stage, worker: Worker }

data History { samples: Window, workers: List<Running> = [], messages: List<Sent> = [] }

spec fn History.follows(self, run: Run) -> Bool {
  @samples.follows(run, 0)
    and (every running in @workers { running.worker.follows(run, running.stage) })
    and every sent in @messages { sent.window.follows(run, sent.position) }
}

fn History.apply(edit self, event: Event, run: Run, profile: Profile, capacity: Size) {
  proved require run.is_perfect() and run.is_for(profile) and @follows(run)
  claim @follows(run)

  match event {
    :sense(at) => {
      turn = run.turns.get(at) else return
      @samples.add(Frame { at, signal: turn.signals[0] })
      @messages.push(Sent { position: 0, window: @samples })
    }
    :restart_sensors => @samples = Window.new(capacity)
    :start(stage) => @workers.push(Running { stage, worker: Worker.new(stage, profile, capacity) })
    :duplicate(worker) => @workers.push(@workers.get(worker) else return)
    :shorten(message, count) => {
      var sent = @messages.get(message) else return
      sent.window.keep_latest(count)
      @messages.push(sent)
    }
    :deliver(message, worker) => {
      sent = @messages.get(message) else return
      edit running = @workers.get(worker) else return
      if sent.position == Int(running.stage) { running.worker.receive(sent.window) }
    }
    :work(worker) => {
      edit running = @workers.get(worker) else return
      if running.worker.work() {
        @messages.push(Sent { position: Int(running.stage) + 1, window: running.worker.outbox })
      }
    }
  }
}

// Returns every frame that the pad could be sent.
pub fn frames_for_pad(profile: Profile, run: Run, capacity: Size, events: [Event]) -> List<Frame> {
  proved require run.is_perfect() and run.is_for(profile)

  // Each asks either nothing of a button, or the very press that the perfect run holds then.
  claim every frame in result {
    frame.signal is :controls(controls)
      and run.turns.get(frame.at) is some(turn)
      and turn.signals[3] is :controls(intended)
      and controls.size == intended.size
      and every i, press in controls { press is none or press == intended[i] }
  }

  var history = History { samples: Window.new(capacity) }
  for event in events {
    // Every worker and every message so far agrees with the perfect run.
    invariant history.follows(run)

    history.apply(event, run, profile, capacity)
  }

  var frames = List<Frame>()
  for sent in history.messages {
    if sent.position != 3 { continue }
    for frame in sent.window.frames { frames.push(frame) }
  }

  frames
}
