// Times jobs that a caller might give a SpiralMap. Its arguments name the ones to run, which main
// lists. The answers go to standard output, and the times to the log.
import random
import spiral { Loads, SpiralMap }
import splitmix

// Different numbers give different keys.
fn key_for(number: Int) -> Int { Int.wrap(splitmix.mix(u64(number))) }

// Grows a table while looking keys up, replaces every key, reads the table through and empties it.
fn churn(count: Size, loads: Loads, edit rng: random.Rng, edit times: [Duration; 4]) -> Int {
  var map = SpiralMap<Int, Int>.new(loads), sum = 0, start = Clock.monotonic()
  for n in 0..count {
    map.put(key_for(n), n)
    for _ in 0..3 {
      sum += map.get(key_for(rng.below(n + 1))) else panic("a key is lost")
    }

    sum += Int(map.has(key_for(2 * count + n)))
  }

  times[0] += lap(edit start)
  for n in 0..count {
    sum += map.remove(key_for(n)) else panic("a key is lost")
    map.put(key_for(count + n), n)
  }

  times[1] += lap(edit start)
  for (key, value) in map.iter() { sum = sum.rotate_left(1) ^ key ^ value }
  times[2] += lap(edit start)
  for n in 0..count {
    sum ^= map.remove(key_for(count + n)) else panic("a key is lost")
  }

  times[3] += lap(edit start)
  sum
}

fn lap(edit start: MonotonicTime) -> Duration {
  now = Clock.monotonic()
  now - replace(edit start, now)
}

fn churn_often(count: Size, rounds: Size, loads: Loads = Loads {}) {
  var rng = random.new(1), times = [0s; 4], sum = 0
  for _ in 0..rounds { sum ^= churn(count, loads, edit rng, edit times) }
  Console.print("{count} keys: {sum}")
  (grow, turn, scan, empty) = (times[0].ms(), times[1].ms(), times[2].ms(), times[3].ms())
  Log.line("{count} keys: grow {grow} ms, replace {turn} ms, read {scan} ms, empty {empty} ms")
}

// Counts 10 million words, and drops those seen under 5 times.
fn count_words(prefix: Str, distinct: Size) {
  var counts = SpiralMap<Text, Int>.new(), rng = random.new(1), start = Clock.monotonic()
  for _ in 0..10_000_000 {
    counts.get_or_insert("{prefix}{rng.below(distinct)}", 0) += 1
  }

  counted = lap(edit start)
  before = counts.size
  counts.retain((_, edit count) => count >= 5)
  dropped = lap(edit start)
  var sum = 0
  for (key, count) in counts.iter() { sum = sum.rotate_left(1) ^ key.size ^ count }
  Console.print("words: {before} and then {counts.size}, {sum}")
  Log.line("words: count {counted.ms()} ms, drop {dropped.ms()} ms")
}

fn main() -> u8 {
  for job in Env.args() {
    match job {
      "large" => churn_often(5_000_000, 1)
      "small" => churn_often(50_000, 200)
      "words" => count_words("/catalog/product/", 2_000_000)
      // Tuning for those three mustn't slow these.
      "tiny" => churn_often(10, 1_000_000)
      "crowded" => churn_often(50_000, 20, Loads { grow_above: 255, shrink_at: 100 })
      "few-words" => count_words("w", 2000)
      "long-words" => count_words("https://example.com/catalog/product/pictures/large/", 2_000_000)
      else => {
        Log.line("the jobs are large, small, words, tiny, crowded, few-words and long-words")
        return 2
      }
    }
  }

  0
}
