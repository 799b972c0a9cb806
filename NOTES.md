# Notes

## Open questions
- SPEC.md gives no largest size. A bucket names its entries with 32 bits, so that it fits in 64
  bytes, and so a map holds at most 2^32 entries. Adding another panics, as running out of memory
  does. Is that enough?

## Rules that must always hold
1. I can find every key that I put in and haven't removed, with its latest value, and no other key.
   That's so between any two steps of growing or shrinking.
2. A growth step moves keys from only one bucket, and no insert takes more than one step.
3. The table doesn't seesaw: adding and removing a key, over and over, doesn't keep resizing it.
4. Space that a retired bucket leaves is used again before more is requested.
5. Lookups take about as many probes at one size as at any other.
6. When I remove keys, I get their memory back.
