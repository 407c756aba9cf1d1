// Makes up long watches of workers behind one mutex, in a time that grows only with their length.
import random
import /src/recording { Activity, Recording, Span, Thread, Window }

pub const gap = 2ms

// Lengths of time are in samples.
pub data Shape {
  workers: Size = 4,
  turn: Size = 1,  // The mutex goes to another worker, at random, after this long on average.
  life: Size? = none,  // Each worker is replaced after this long.
  is_staggered: Bool = false,  // They're replaced one at a time.
  first_stays: Bool = false,  // The first worker is never replaced.
  has_bystander: Bool = false,  // One more thread is busy for half of the time, and shares nothing.
  is_light: Bool = false,  // The holder runs for too little of its turn to make a group.
  window: Size = 250,
}

fn Shape.starts_thread(self, place: Size, sample: Size) -> Bool {
  if sample == 0 { return true }
  life = @life else return false
  if place == @workers or (place == 0 and @first_stays) { return false }
  (sample + if @is_staggered { place * life / @workers } else { 0 }) % life == 0
}

pub fn record(shape: Shape, windows: Size) -> Recording {
  var recording = Recording(), rng = random.new(1)
  recording.halfway = windows * shape.window / 2
  var current = List.filled(shape.workers + Int(shape.has_bystander), Size(0))
  var holder = 0, turn_end = 0
  for window in 0..windows {
    recording.add_window(Window { length: gap * shape.window, samples: shape.window })
    for offset in 0..shape.window {
      sample = window * shape.window + offset
      if sample >= turn_end {
        holder = rng.below(shape.workers)
        turn_end = sample + 1 + shape.turn / 2 + rng.below(shape.turn)
      }

      for place in 0..current.size {
        if shape.starts_thread(place, sample) {
          current[place] = recording.threads.size
          life = Span { start: sample, end: sample }
          recording.threads.push(Thread {
            id: 100 + current[place],
            name: "worker",
            life,
            fewest_processors: 4,
          })
        }

        edit thread = recording.threads[current[place]]
        thread.life.end += 1
        if place == holder or (place == shape.workers and rng.chance(0.5)) {
          edit activity =
            thread.activity.get_or_insert(window, Activity { busy: [], ran: 0s, waited: 0s })
          activity.busy.push(offset)
          activity.ran += if shape.is_light { gap * 6 / 10 } else { gap }
          thread.last_ran = gap * (sample + 1)
        } else if place < shape.workers {
          thread.add_wait(sample, :turn, 0x4040)
        }
      }
    }
  }

  recording
}
