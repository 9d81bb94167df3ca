# Notes

## Open questions about the spec
None.

## Rules that must always hold
1. Each time that I'm shown, and each report behind `at`, is the earliest of the paths that the
   model allows at that distance, to the millisecond, plus that place's correction for that wave,
   unless the reply marks it as `raised`. A time is raised only so that it isn't below 0, and the
   slow wave never arrives before the fast one. A mark is never false.
2. I'm never given a time for a source or a station outside the model's range, and I'm never refused
   for one that's inside it.
3. Each station that I ask about is answered once, or else counted as omitted, if my request can be
   read. Asking again for those that an `ok` omitted always gets further, with an alert or without.
4. A gap is exactly the difference between the `p` and the `s` that I'm shown, and a warning between
   the `at` and the `s`. I'm never shown a warning without an alert.
5. A sensor reports at exactly the time that a station with the same place and corrections would be
   shown, plus its own delay. The alert goes out the alert's delay after the earliest moment by
   which `needed` different sensors in range have reported.
6. The order of the sensors, the stations that I ask about and how many of them fit never change
   `at`. A station's corrections change only its own answer's times, even if a sensor has its name.
7. A sensor or a name that a reply points to really is at fault. `raised`, `first_outside`, `list`
   and `name` never give way for room.
8. Nothing that another sender does stops the server or changes my answer.
9. Nobody can use the server to send me much more than they send it. Someone who forges my address
   can have a reply sent to me, but it's one datagram, at most three times the size of its request.

## Other rules
- With any model that's accepted, a request with 500 sensors and a full reply is answered within the
  time limit of 10 s.
- Corrections can change how many digits an answer has, and how long its request is, and so what
  fits in the reply. `raised` and `first_outside` take room too, so they can leave a station omitted,
  or the alert without its `sensor`.
- One station or sensor that can't be read makes its whole request `invalid`.
- `needed` is written without a point or an exponent, so `2.0` is `invalid`. So is a number in
  quotes, even a delay or a correction.
- `"alert":null` is a request with no alert, as `"id":null` is one with no `id`. A null inside an
  `alert`, or as a correction, makes the request `invalid`.
- A field that the protocol or the model's format doesn't have is an error, and isn't skipped. So is
  a field that's given twice. If that's the `id`, the `invalid` reply has the last one.
- With STET_UNKNOWN_KEYS=warn in the environment, a model's unknown fields are logged and skipped.
- The wording of an `error` may change, and it may suggest any field.
- For a datagram that can't be read to get `invalid`, its word has to be alone between the quotes, so
  one with just `" source"` or `"sources"` gets no reply.
- Names are compared byte for byte, once they're read. So `CDMX` and `cdmx` are two stations, but
  `"A"` and `"\u0041"` are one name.
- A request with both a duplicate name and a source out of range is told `duplicate_names`. A place
  that's outside the region is told `outside_region`, whatever its depth or distance.
- Distances are measured on a sphere with a radius of 6,371 km, and then laid flat.
- A source that's exactly on a boundary can send a head wave along that boundary.
- A region can't cross the 180th meridian, and longitudes aren't wrapped, so 261 doesn't mean -99.
