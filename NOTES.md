# Notes

## Rules that must always hold
1. I can find every key that I put in and haven't removed, with its latest value, and no other key.
   That's so whichever call added it, whether I look by the key or by its view, between any two
   steps of growing or shrinking, and after a new seed.
2. A growth step moves keys from only one bucket, and no insert takes more than one step.
3. The table doesn't seesaw: adding and removing a key, over and over, doesn't keep resizing it.
4. When I remove keys, I get their memory back. Space that a retired bucket leaves is used again
   before more is requested.
5. Lookups take about as many probes at one size as at any other, and a new seed spreads keys that
   have crowded. Both are so with an ordinary hash of my own too, wherever in the key it's used and
   whether or not it uses its state, so long as it gives different values different numbers. But if
   a map grows manyfold after a walk's first slice with a limit above 0, that walk may crowd the map
   that it removes from, or one that it fills.
6. The map goes by my keys' own hash, if I give them one, and by its latest seed alone. No key type
   that compiles is stored by one hash and looked up by another.
7. A walk meets every key that stays in the map exactly once, and no key twice, whatever I do
   between slices.
8. A slice shows no more entries than its limit, and never stops for the whole table.

## Other rules
- The package uses no ports, so the seed is 0 unless the caller gives one.
- A key's own hash is given the seed as its state. A part's is given a state that's made from the
  seed and the parts before it.
- A generic type with both a `Hash` and a `MapKey` line is only refused where a map of it is made.
  As part of a larger key it has no View, and is always hashed by its `Hash` line.
- The buckets, the overflow blocks, the entries and the copies of Text keys each keep up to a page
  and a half of free room, so that going back and forth at a page's edge doesn't keep allocating. A
  first page starts with room for 4 items, and doubles or halves.
- `memory()` counts the room that the map asked for. A copy of a map may have less, since it only
  asks for a page's free room when it first adds to that page. `pages` and `bucket_bytes` include
  the copies of Text keys.
- `retain` visits the entries from last to first. If its closure fails, the removals so far stand.
  It frees the entries that it removes up to 32 at a time, and all of them before it ends.
- `clear` keeps the thresholds and the latest seed, and sets the counts of steps back to 0.
- Starting a walk is as quick at any size, and asks for no memory.
- A walk's order through a map that's left alone doesn't depend on the limits.
- After `reseed`, the buckets' free room may differ from what it was.
- If the map goes back to a seed that a walk has gone by, the walk goes on from where it had got to
  under that seed.
