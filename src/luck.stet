// The seeded variation in task times.
import fnv
import random
import ./line { TaskMs, Variation, hundred_percent }

// What one car meets with in one run. It follows the car's id, and not its slot or who works on it,
// so no swap or relief post can make a task go faster, and plans are compared on the same luck.
pub type Luck { key: u64 }

pub fn Luck.new(seed: Int, run: Int, car_id: Str) -> Luck {
  var rng = random.stream(seed, run)
  Luck { key: rng.next() ^ fnv.hash_64(car_id) }
}

// Draws a task's time from a triangular distribution, whose peak and mean are its standard time.
pub fn Luck.task_ms(
  self,
  station: Size,
  task: Size,
  standard_ms: TaskMs,
  variation: Variation,
) -> Int {
  // A task always takes some time, and is never further from its standard than was entered.
  claim result > 0
  claim (result - standard_ms).abs() * 100_000 <= standard_ms * variation

  var rng = random.stream(@key, (station << 32) + task)
  spread = standard_ms * variation / hundred_percent
  standard_ms + rng.between(0, spread) - rng.between(0, spread)
}
