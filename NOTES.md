# Notes

## Open questions about the spec
- **Does a station that's out of range spoil the whole request?** Taken as no. Its answer is a
  refusal, with no times, and the other stations still get theirs. A source that's out of range
  refuses the whole request, and all its stations count as omitted.
- **When is a station omitted?** The spec doesn't say. Taken as: when its answer doesn't fit in the
  reply's one datagram. The omitted stations are the last ones, so a client can ask for them again.
- **What is the model's range?** Taken as a box of latitudes and longitudes, a greatest depth, and a
  greatest distance from the epicenter to a station, all given in the model's file.
- **How many layers may a model have?** The spec gives no limit. Taken as 2,000, since a request's
  work grows with the square of their number. Many more would need a faster way to time head waves.
- **Do stations have a height?** Taken as no: they all stand on the model's surface.
- **Does the server have to withstand a flood of requests?** Taken as no. It has no limit on a
  sender's pace, so a flood can't change an answer (rule 5), but can delay it or crowd it out.
  And someone who forges my address can have replies sent to me, of up to three times what they send.
  A limit for each address would curb both, but a forger could then use up my allowance.
- **Does one station that can't be read spoil the whole request?** Taken as yes. With an empty name
  or a missing latitude, the request is `invalid`, and no station is answered or counted as omitted.
  The other way is to refuse just that station.

## Rules that must always hold
1. The time that I'm given is the earliest of the paths that the model allows at that distance.
2. I'm never given a time for a source or a station outside the model's range, and I'm never refused
   for one that's inside it.
3. Each station that I ask about is answered once, or else counted as omitted, if my request can be
   read.
4. The slow wave never arrives before the fast one, and the gap is exactly the difference between
   the two times that I'm shown.
5. Nothing that another sender does stops the server or changes my answer.
6. Nobody can use the server to send me much more than they send it: a reply is one datagram, at
   most three times the size of its request.

## Other rules
- A datagram that can't be read gets no reply unless it has `"source"` or `"stations"` in it. Nor
  does one that starts with `{"status":`, as the server's own replies do.
- A field that the protocol or the model's format doesn't have is an error, and isn't skipped.
- So is a field that's given twice. If that's the `id`, the `invalid` reply has the last one.
- With STET_UNKNOWN_KEYS=warn in the environment, a model's unknown fields are logged and skipped.
- Names are compared byte for byte, so `CDMX` and `cdmx` are two stations.
- A request with both a duplicate name and a source out of range is told `duplicate_names`.
- Distances are measured on a sphere with a radius of 6,371 km, and then laid flat.
- A source that's exactly on a boundary can send a head wave along that boundary.
- A region can't cross the 180th meridian, and longitudes aren't wrapped, so 261 doesn't mean -99.
- The model is read once, at the start.
