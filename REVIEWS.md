# Reviews

## 2027-01-07, at 0ebaa85: no bug found

Tried on the built server:

- 10,266 requests on 150 models, against a separate calculation of distances, quickest routes,
  corrections and alerts. They had slow and thin layers, sources on boundaries, the whole globe, tied
  sensors and awkward names, and asked again for omitted stations. All agreed to the millisecond.
- The edges of the range, corrections and the sensors' limit, odd spellings of numbers, repeated and
  stray fields, deep nesting, about 40,000 damaged requests, and the largest IPv4 and IPv6 datagrams.
- 32 clients at once, repeats, a restart, and SIGTERM while busy.
- Model files that were cut short, doubled, linked or senseless. The largest drill on 2,000 layers
  took 0.3 s, or 3.5 s with layers as thin as a float allows.

### For the owner to decide

These follow README.md and NOTES.md, but could hurt. All use the example model and, unless they say
otherwise, the README's source and places.

1. **Raising `s` to `p` can show a warning where the plain sum gives none.** With the one sensor A,
   `needed` 1 and a `delay_s` of 2, Near's `warning` is -0.353. Give Near only a `p_correction_s` of
   4, and it's +0.945, though its S correction is still 0. Small corrections raise `s` too: a station
   right over a source 1 km deep, with only 0.309 for P, has its `s` go from 0.323 to 0.494. And a P
   correction can move an alert on the slow wave: with Near as the one sensor, 4 for P moves `at`
   from 6.300 to 7.598. A gap of 0 is the only sign, and a sensor shows none. Should the reply say
   so, or the request be `invalid`? This is the open question in NOTES.md.
2. **A sensor that's listed twice, with a slip in its name, counts as two.** With `needed` 2, A and B
   give an `at` of 8.064. Add `"A "` at A's place, and `at` is 4.653, so Near's `warning` goes from
   -1.764 to +1.647. Should two sensors at exactly one place be allowed?
3. **A skipped sensor isn't named.** Leave the minus off A's longitude, among C, A and B with `needed`
   2, and the reply is `ok` with an `at` of 14.818 in place of 8.064. Only `"skipped":1` shows it.
4. **A short burst loses requests, and one sender can hold up the rest.** Of 30 drills with 500
   sensors each, sent without waiting for replies, 11 were answered. On a model of 2,000 layers, a
   small request waited 2 s behind six such drills, and 21 s with the thinnest layers. Is it enough
   that clients ask again?
