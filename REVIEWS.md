# Reviews

The owner has settled all eight points below, which describe the server as it was when it was
reviewed. Replies now mark raised times (1 and 7), point to a sensor outside the region (3) and name
a repeat (8), and more mistaken requests are `invalid` (6). Points 2, 4 and 5 are rules in NOTES.md.

## 2027-01-07, at 0ebaa85: no bug found

Tried on the built server:

- 10,266 requests on 150 models, against a separate calculation of distances, quickest routes,
  corrections and alerts. They had slow and thin layers, sources on boundaries, the whole globe, tied
  sensors and awkward names, and asked again for omitted stations. All agreed to the millisecond.
- The edges of the range, corrections and the sensors' limit, odd spellings of numbers, repeated and
  stray fields, deep nesting, about 40,000 damaged requests, and the largest IPv4 and IPv6 datagrams.
- 32 clients at once, repeats, a restart, and SIGTERM while busy.
- Model files that were cut short, doubled, linked or senseless. The largest drill on 2,000 layers
  took 0.3 s, or 3.5 s with layers as thin as a float allows.

### For the owner to decide

These follow README.md and NOTES.md, but could hurt. All use the example model and, unless they say
otherwise, the README's source and places.

1. **Raising `s` to `p` can show a warning where the plain sum gives none.** With the one sensor A,
   `needed` 1 and a `delay_s` of 2, Near's `warning` is -0.353. Give Near only a `p_correction_s` of
   4, and it's +0.945, though its S correction is still 0. Small corrections raise `s` too: a station
   right over a source 1 km deep, with only 0.309 for P, has its `s` go from 0.323 to 0.494. And a P
   correction can move an alert on the slow wave: with Near as the one sensor, 4 for P moves `at`
   from 6.300 to 7.598. A gap of 0 is the only sign, and a sensor shows none. Should the reply say
   so, or the request be `invalid`? This is the open question in NOTES.md.
2. **A sensor that's listed twice, with a slip in its name, counts as two.** With `needed` 2, A and B
   give an `at` of 8.064. Add `"A "` at A's place, and `at` is 4.653, so Near's `warning` goes from
   -1.764 to +1.647. Should two sensors at exactly one place be allowed?
3. **A skipped sensor isn't named.** Leave the minus off A's longitude, among C, A and B with `needed`
   2, and the reply is `ok` with an `at` of 14.818 in place of 8.064. Only `"skipped":1` shows it.
4. **A short burst loses requests, and one sender can hold up the rest.** Of 30 drills with 500
   sensors each, sent without waiting for replies, 11 were answered. On a model of 2,000 layers, a
   small request waited 2 s behind six such drills, and 21 s with the thinnest layers. Is it enough
   that clients ask again?

## 2027-01-07, at c47fb23: no bug found

Tried on the built server, mostly where the review above didn't look:

- About 120,000 corrections and delays, against exact fractions: every millisecond from -10 to 10,
  long runs of zeros, tiny fractions, and values and exponents that would wrap at 32, 64 or 128 bits.
- 2,296 places on 60 models, against a 60-digit calculation, at and beside each critical distance,
  with sources on a boundary and one float to either side. All were right to the nearest
  millisecond, and cutting each layer into three of the same speed changed no time.
- What real clients send by mistake: byte-order marks, UTF-16, Latin-1, a trailing NUL, lists for
  objects, wrong types, and names that differ only in their escapes. None was misread.
- 300,000 good and bad datagrams, after which memory was still 3 MB. Also sitting idle, a closed
  output, SIGINT, and a 12 s pause in the middle of a request, which was still answered.
- Asking again until 1,000 stations were answered, with 500 sensors. Each was answered once, under
  one `at`. That took 89 requests and 0.3 s, or 17 s on 2,000 layers.
- 24 models of 2,000 layers, in search of a drill that reaches the 10 s limit. The slowest took 4.3 s.

### For the owner to decide

The four points above are still open. These too follow README.md and NOTES.md, and use the example
model and the README's source and places.

5. **An edited model is ignored until a restart, and no reply says which model it used.** With the
   server running, set the third layer's P speed to 6.0 and the fourth's S speed to 4.4. The README's
   drill still gives CDMX a `warning` of 76.638, and after a restart it gives 80.187. A client that
   asks again for omitted stations across that restart mixes the two models. Should a reply name its
   model?
6. **Some mistaken requests get silence, which looks like a lost datagram.** A request with `"Source"`
   and `"Stations"`, as Go and C# write them by default, gets no reply. Nor does one in UTF-16, or
   with single quotes. README.md says "if no reply comes, ask again", which never helps here, and only
   NOTES.md has the rule. Should these be `invalid`, or README.md mention them?
7. **A correction that's too negative sends the alert as the earthquake starts.** With the one sensor
   A, `needed` 1 and a `p_correction_s` of -5 (a slip for -0.5), `at` is 0.000, and Near gets a
   `warning` of 6.300 in place of 2.147. The ticket asks for this floor, but with a delay added,
   nothing in the reply shows that it was used. Should it?
8. **`duplicate_names` doesn't say which name, or which list.** Sensors A, B and A get the same reply,
   byte for byte, as stations CDMX and CDMX. With 500 sensors, should it name the repeat?
