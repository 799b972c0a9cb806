# Reviews

## 2027-01-09, at aa96bf2
I tried the package from a separate project that added it, and found one bug.

### Bug: a plain hash in a larger key makes the map quadratic
**Input.** The key is a pair whose second part has the plain hash that README.md says "will do":

```stet
import you/spiral { Hash, SpiralMap }

data Id { number: u64 }

Id is Hash {
  fn hash(self, _state: u64) -> u64 { @number }
}

fn main() {
  var map = SpiralMap<(Int, Id), Int>.new()
  for n in 0..100_000 { map.put((n / 10, Id { number: u64(n % 10) }), n) }
  Console.print("{map.probes()}")
}
```

**The right answer** is about 1.001 probes for a hit, at any size. This hash gives different Ids
different numbers, which is all that rule 5 of NOTES.md asks. README.md allows tuples, records and
Lists as keys, and says that a type's hash is used in them too. Without the `Hash` line, the same
million keys go in in 57 ms, and a hit takes 1.001 probes.

**What it did.** A million keys took six minutes to put in, on a busy machine. `reseed(12_345)`
changed none of these probes. It gave no warning.

| Key | Keys | Probes for a hit | Time to fill |
|-|-|-|-|
| `(Int, Id)`, as above | 10,000 | 46 | 8 ms |
| | 100,000 | 456 | 1 s |
| | 1,000,000 | 4,546 | 362 s |
| A record `{ user: Text, kind: Id }`, with 10 kinds for each user | 100,000 | 456 | 1.9 s |
| `(Id, Id)`, of n / 300 and n % 300 | 100,000 | 17 | 45 ms |
| `List<Id>`, of n and 0 | 100,000 | 4,546 | 10.5 s |

### For the owner to decide
1. **Frequent new seeds stop a sweep from expiring anything.** NOTES.md's open question says that
   the walk doesn't end. I ran a sweep like README.md's, with a limit of 100, and one new session
   for each request that lasts for a million requests. After 3 million requests the map had
   1,005,033 sessions. With a fresh seed every 5,000 requests it had all 3,000,000, so none had been
   expired. It takes seeds that come faster than a whole walk, which here is 10,000 slices.
2. **Starting a new walk for each eviction is very slow.** A cache of 100,000 Ints adds a key, starts
   a walk, and takes editing slices with a limit of 1 until one entry has been removed. 200,000 such
   rounds took 137 s, and 14 ms if one walk was kept and only replaced when it ended. No rule is
   broken, but README.md says that the order "looks random" and that a walk can be dropped at any
   time, and doesn't warn that each new walk starts at the same place.

### What else I tried, and found right
- 48 million random calls beside std's Map, with up to three walks under way, new seeds, copies,
  `clear`, `retain` and closures that fail. The thresholds ran from 2 to 255, and the keys were
  extreme Ints, Texts with NULs on both sides of 31 bytes, Lists, and keys with few hashes.
- Probes for Ints of about 1,700 strides, Moments, grids and padded Texts. The worst mean for a hit
  was 1.005. Changing one bit of the seed, at each of eight places, spread keys that had crowded.
- Own hashes on refined, distinct and generic types and from another module, extreme times as keys,
  and `==` on maps inside other values. Each key was found, or its type was refused.
- Filling a second map in a walk's order, after the first had shrunk, doubled or got a new seed. If
  the first grew from empty to a million keys, a hit in the second took up to 92 probes on the way,
  as README.md warns, but the whole copy took only 66 ms.

I didn't try the limit of 2^32 keys.

## 2027-01-09, a second review, at 8796359
I looked where the first review didn't, again from a separate project, and found two bugs. Both make
lookups slow. I saw no wrong answer, lost key or panic.

### Bug 1: a hash of one's own also crowds the map when it comes first in a larger key
The bug above has the Id last. This is a separate case to check when that one is fixed: the Id comes
first, before an ordinary Int, and it also happens with hashes that do use their state.

**Input.** 2,000 customers each have 2,000 numbered orders:

```stet
import you/spiral { Hash, SpiralMap }

data Id { number: u64 }

Id is Hash {
  fn hash(self, _state: u64) -> u64 { @number }
}

data Order { customer: Id, number: Int }

fn main() {
  var map = SpiralMap<Order, Int>.new()
  for n in 0..4_000_000 {
    map.put(Order { customer: Id { number: u64(n / 2000) }, number: n % 2000 }, n)
  }

  Console.print("{map.probes()}")
}
```

**The right answer** is about 1.001 probes for a hit, by rule 5 of NOTES.md, since different Ids get
different numbers. A grid of a million `(Int, Int)` keys has that, and fills in 58 ms.

**What it did.** A hit took 90 probes, and filling took 76 s. A new seed left every row below at 30
probes or more.

| Key | Id's hash | Keys | Probes for a hit | Time to fill |
|-|-|-|-|-|
| `Order`, a square grid | `@number` | 1,000,000 | 46 | 4.3 s |
| | | 4,000,000 | 90 | 76 s |
| `(Id, Int)`, of n and n + 1 | `@number` | 300,000 | 4,547 | 53 s |
| `(Id, Int)`, of n and n | `@number` | 300,000 | 13,637 | 109 s |
| `(Id, Int)` or `(Id, Id)`, a square grid | `state ^ @number` | 1,000,000 | 46 | 4.5 s |
| `(Id, Int)`, a square grid | `state *% 31 +% @number` | 1,000,000 | 46 | 4.3 s |

### Bug 2: an editing walk can crowd the map that it's removing from
This one is minor. It needs no hash of one's own.

**Input.** A walk is started before the map is loaded, as a server's constructor might do, and then
removes most of the keys:

```stet
import you/spiral { SpiralMap }

fn main() {
  var map = SpiralMap<Int, Int>.new()
  var walk = map.walk()
  for n in 0..1_000_000 { map.put(n, n) }
  while map.size > 2000 { map.edit_slice(edit walk, 100, (_key, edit _value) => false) }
  Console.print("{map.probes()}")
}
```

**The right answer** is about 1 probe for a hit, as it prints if the walk starts after the keys are
put in. Rule 5 has no exception for this, and README.md says that you can do anything to the map
between slices. Its warning about a map that grows manyfold is only about filling a second map.

**What it did.** A hit took 53 probes on average, and the worst 127. From 10 million keys, the mean
reached 183, or 55 if the walk began at 10,000 keys. README.md's sweep, begun on an empty map that
then got a million old sessions, reached 4.1, with a worst of 20. The whole walk took no longer than
usual.

### For the owner to decide
1. **A new seed does nothing for a plain hash.** NOTES.md says so, but README.md offers `reseed` for
   crowded keys, and says that a plain id will do, without that warning. 20,000 different Ids that I
   picked to crowd took 910 probes for a hit, under a random seed and after each of five new ones.
   As u64 keys, the same numbers went from 910 to 1.001 with any of the five.
2. **One entry that a closure always fails on stops a sweep for good.** That entry is always shown
   next, so a caller who catches the failure and carries on never gets past it. A closure that added
   1 to each value, failed on one key and removed the others left 51,235 of 100,000 keys after
   100,000 slices, and had added 99,513 to that one value. It's as NOTES.md says, but README.md
   doesn't warn of it, or say that the edit is repeated.

### What else I tried, and found right
- 300 million keys, with an editing walk that removed 99% of them and a new seed partway through.
  Each key was met once, just the right ones stayed, and a hit took at most 1.001 probes.
- Native, JavaScript and Wasm builds of 600,000 random changes beside std's Map, with walks and new
  seeds. Their answers, order and statistics were the same.
- 26 kinds of key, including optionals, i128, Box, Frozen, Decimal, MonotonicTime and types that
  contain themselves, and 17 patterns such as floats' bits, addresses and repeated text.
- Values that are optionals, `()`, NaN, 60 KB arrays and other maps. A map in a `const`, and one
  shared by eight tasks. Removing by a key borrowed from the same map, which didn't copy the map.
- The number of slices in 36 mixes of thresholds, limits, growing and shrinking. It was never more
  than 1.01 times the largest size divided by the limit.
- The process's memory, over three rounds of adding 5 million keys and removing 99%. It hadn't
  fallen when `retain` returned, but 15 s later it had gone from about 160 MB to under 10 with Ints,
  and from about 550 MB to 170 with Texts. std's Map kept 120 and 350.

I didn't reach the limit of 2^32 keys either, which needs more memory than I had.
