# Notes

## Open questions about the spec
None.

## Rules that must always hold
1. The time that I'm given is the earliest of the paths that the model allows at that distance, to
   the millisecond, plus that place's correction for that wave. It's 0 if it would be below 0, and a
   slow wave that would come before the fast one comes with it (rule 4).
2. I'm never given a time for a source or a station outside the model's range, and I'm never refused
   for one that's inside it.
3. Each station that I ask about is answered once, or else counted as omitted, if my request can be
   read. Asking again for those that an `ok` omitted always gets further, with an alert or without.
4. The slow wave never arrives before the fast one, and the gap is exactly the difference between
   the two times that I'm shown.
5. Nothing that another sender does stops the server or changes my answer.
6. Nobody can use the server to send me much more than they send it: a reply is one datagram, at
   most three times the size of its request.
7. The alert goes out the alert's delay after the earliest moment by which `needed` different
   sensors in range have reported. The order of the sensors, the stations that I ask about and how
   many of them fit never change `at`.
8. A warning is exactly the difference between the `s` and the `at` that I'm shown, and I'm never
   shown one without an alert.
9. A station's corrections change only its own answer's times. They never move `at`, even if a
   sensor has the same name.
10. A sensor reports at exactly the time that a station with the same place and corrections would be
    shown, plus its own delay.
11. If nothing is marked `raised`, each time that I'm shown, and each report behind `at`, is exactly
    the model's time plus my correction and delays. A mark is never false.
12. A sensor or a name that a reply points to really is at fault.
13. `raised`, `first_outside`, `list` and `name` never give way for room.

## Other rules
- A station that's out of range is refused, and the other stations still get their times. A source
  that's out of range refuses the whole request, and all its stations count as omitted.
- A station is omitted when its answer doesn't fit in the reply's one datagram. The omitted stations
  are the last ones.
- The model's range is a box of latitudes and longitudes, a greatest depth, and a greatest distance
  from the epicenter to a station or a sensor, all given in the model's file.
- A model has at most 2,000 layers. With any model that's accepted, a request with 500 sensors and a
  full reply is answered within the time limit of 10 s.
- Stations and sensors have no height: they all stand on the model's surface. A correction changes
  neither `km` nor what's in range.
- Corrections can change how many digits an answer has, and how long its request is, and so what
  fits in the reply. `raised` and `first_outside` take room too, so they can leave a station omitted,
  or the alert without its `sensor`.
- Two sensors with different names may share a place, and count as two, since a site can have two
  instruments.
- A burst of requests may be lost, and clients ask again.
- There's no limit on a sender's pace. A flood can't change an answer (rule 5), but can delay it or
  crowd it out, and someone who forges my address can have replies sent to me (rule 6).
- One station or sensor that can't be read makes its request `invalid`, and no station is answered
  or counted as omitted.
- `needed` is written without a point or an exponent, so `2.0` is `invalid`. So is a number in
  quotes, even a delay or a correction.
- `"alert":null` is a request with no alert, as `"id":null` is one with no `id`. A null inside an
  `alert`, or as a correction, makes the request `invalid`.
- The wording of an `error` may change, and it may suggest any field, `alert` included.
- For a datagram that can't be read to get `invalid`, its word has to be alone between the quotes, so
  one with just `" source"` or `"sources"` gets no reply.
- A field that the protocol or the model's format doesn't have is an error, and isn't skipped.
- So is a field that's given twice. If that's the `id`, the `invalid` reply has the last one.
- With STET_UNKNOWN_KEYS=warn in the environment, a model's unknown fields are logged and skipped.
- Names are compared byte for byte, so `CDMX` and `cdmx` are two stations.
- A request with both a duplicate name and a source out of range is told `duplicate_names`.
- Distances are measured on a sphere with a radius of 6,371 km, and then laid flat.
- A source that's exactly on a boundary can send a head wave along that boundary.
- A region can't cross the 180th meridian, and longitudes aren't wrapped, so 261 doesn't mean -99.
- An edited model takes effect at a restart, and no reply says which model it used.
