# Reviews

## 2027-01-09, at aa96bf2
I tried the package from a separate project that added it, and found one bug.

### Bug: a plain hash in a larger key makes the map quadratic
**Input.** The key is a pair whose second part has the plain hash that README.md says "will do":

```stet
import you/spiral { Hash, SpiralMap }

data Id { number: u64 }

Id is Hash {
  fn hash(self, _state: u64) -> u64 { @number }
}

fn main() {
  var map = SpiralMap<(Int, Id), Int>.new()
  for n in 0..100_000 { map.put((n / 10, Id { number: u64(n % 10) }), n) }
  Console.print("{map.probes()}")
}
```

**The right answer** is about 1.001 probes for a hit, at any size. This hash gives different Ids
different numbers, which is all that rule 5 of NOTES.md asks. README.md allows tuples, records and
Lists as keys, and says that a type's hash is used in them too. Without the `Hash` line, the same
million keys go in in 57 ms, and a hit takes 1.001 probes.

**What it did.** A million keys took six minutes to put in, on a busy machine. `reseed(12_345)`
changed none of these probes. It gave no warning.

| Key | Keys | Probes for a hit | Time to fill |
|-|-|-|-|
| `(Int, Id)`, as above | 10,000 | 46 | 8 ms |
| | 100,000 | 456 | 1 s |
| | 1,000,000 | 4,546 | 362 s |
| A record `{ user: Text, kind: Id }`, with 10 kinds for each user | 100,000 | 456 | 1.9 s |
| `(Id, Id)`, of n / 300 and n % 300 | 100,000 | 17 | 45 ms |
| `List<Id>`, of n and 0 | 100,000 | 4,546 | 10.5 s |

### For the owner to decide
1. **Frequent new seeds stop a sweep from expiring anything.** NOTES.md's open question says that
   the walk doesn't end. I ran a sweep like README.md's, with a limit of 100, and one new session
   for each request that lasts for a million requests. After 3 million requests the map had
   1,005,033 sessions. With a fresh seed every 5,000 requests it had all 3,000,000, so none had been
   expired. It takes seeds that come faster than a whole walk, which here is 10,000 slices.
2. **Starting a new walk for each eviction is very slow.** A cache of 100,000 Ints adds a key, starts
   a walk, and takes editing slices with a limit of 1 until one entry has been removed. 200,000 such
   rounds took 137 s, and 14 ms if one walk was kept and only replaced when it ended. No rule is
   broken, but README.md says that the order "looks random" and that a walk can be dropped at any
   time, and doesn't warn that each new walk starts at the same place.

### What else I tried, and found right
- 48 million random calls beside std's Map, with up to three walks under way, new seeds, copies,
  `clear`, `retain` and closures that fail. The thresholds ran from 2 to 255, and the keys were
  extreme Ints, Texts with NULs on both sides of 31 bytes, Lists, and keys with few hashes.
- Probes for Ints of about 1,700 strides, Moments, grids and padded Texts. The worst mean for a hit
  was 1.005. Changing one bit of the seed, at each of eight places, spread keys that had crowded.
- Own hashes on refined, distinct and generic types and from another module, extreme times as keys,
  and `==` on maps inside other values. Each key was found, or its type was refused.
- Filling a second map in a walk's order, after the first had shrunk, doubled or got a new seed. If
  the first grew from empty to a million keys, a hit in the second took up to 92 probes on the way,
  as README.md warns, but the whole copy took only 66 ms.

I didn't try the limit of 2^32 keys.
