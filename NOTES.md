# Notes

## Open questions
- **Should a coarse clock's estimate give way to an expected drift?** With a 10 ms clock, clocks
  that are 500 and 400 ppm fast read as no drift. Rule 20 has a later mute go at that estimate, so
  it shifts the delay by 100 ppm of its length (rule 17). I kept both rules.
- **Is a consumer's pause that's shorter than its reads' lateness a real one?** I took it that it
  isn't, so in a silence it may go unnoticed (rule 16). Noticing those would let lateness add up.

## Rules that must always hold
1. No item goes missing or appears from nowhere: items written plus repeats equal items read,
   dropped and still buffered. Stand-ins count as written, and skipped and overwriting items don't.
2. No fraction of an item is lost between calls, however the stream is cut into blocks.
3. My ratio never changes faster than its limit, between reads that ask for items, and never leaves
   its range.
4. Within [README.md's limit](README.md#the-limit), a paused stream is never mistaken for drift,
   even if that leaves me with no estimate. With exact timestamps that holds however long my buffer
   or my response time, and README.md gives the one exception, for a stutter. `jitter` draws the
   line between a pause and noise. After a pause the ratio may steer the fill back to its target,
   but the drift may not move. All of that goes for a pause in a silence too.
5. Nothing is dropped or repeated except where I said that it's harmless.
6. I'm never told to read an item that isn't there, or to store one that doesn't fit.
7. While both streams run, my buffer settles near its target, and block transfers don't make the
   ratio wobble. That needs a response time of about 100 blocks or more, and a capacity with room
   above the target for a block of each stream. Settings that fall short are still accepted.
8. With exact timestamps, and clocks within `max_trim`, real drift is found between the pauses. With
   late reports, rule 4 comes first: an estimate that's in doubt is refused, and the last one stands
   or the drift stays none. An estimate may also wait while exact timestamps look late, as they can
   around close pauses when a clock is changing its rate. Ordinary talk and lost packets get an
   estimate, but talk of under three seconds or three blocks between longer silences may not.
9. Items that don't fit are refused, and count as neither written nor dropped.
10. The drift depends on my settings, timestamps, counts and positions alone, whatever reads,
    covering, overflows and discards do to the buffer, and whatever drift I say to expect. A
    numbered block counts for as many items as it advances the newest position by, but for just its
    own if it starts a numbering, or ends [a silence](README.md#silences-and-the-drift) that's
    longer than the talk before it.
11. A report of 0 items changes nothing, and nor does one that's out of order.
12. Within one numbering, no item gets two places or goes in out of order, and between breaks each
    sits exactly where its position says.
13. Every item of a block is skipped, overwrites, is stored or is refused. A new one is never
    skipped.
14. Numbering my writes consecutively, without covering, changes no answer.
15. Covering changes neither the drift nor where the ratio is heading. Its stand-ins never pass the
    capacity, or reach more than the longest gap past the newest item. It appends no more than I ask
    for, even if a schedule then has no stand-in to drop, and its drops wait for the silence to end.
16. The ratio is steered as if missing items had come on time. Neither loss, silence nor how far I
    cover shifts my delay. That holds for a covered silence of any length up to the longest gap,
    whenever it begins and for both kinds of read, within
    [README.md's limit](README.md#long-silences). That includes two kinds of pause that can't be
    told from lateness: the producer's in its last few blocks, and a short one of the consumer. Each
    may shift my delay by about its own length, until the silence ends. A coarse clock or late reads
    shift it by no more than about the resolution or the lateness, however long the silence.
17. A silent producer goes at the last estimate of the drift, or at the expected drift if there's
    none. My delay may shift by that guess's error over the silence, and is steered back afterwards.
18. Once I've asked to read items, only reads that deliver stand-ins for a silence change where the
    ratio is heading during it. If it isn't covered, the ratio only finishes the move that it had
    begun, even if I give a drift to expect.
19. While there's no estimate, the drift that I last said to expect takes its place, for both kinds
    of read. I may give it at any time, and it lasts through underruns, discards and new numberings.
    If I give it before I've asked to read any items, my first read is already at it. After such a
    read, even one that returned none, the ratio keeps to its limit. If I give it during a silence,
    it goes for all of that silence.
20. Once there's an estimate, it's used and the expected drift isn't. Giving one changes no answer.
21. An expected drift that isn't a finite number is refused, and changes nothing. One that's beyond
    the ratio's range counts as the end of that range. If I never give one, no drift is expected.
22. Among blocks that come in order, one stray gets no more real items skipped than twice the
    capacity plus two blocks.
23. Given enough harmless places, my buffer's real average settles near its target, wherever they
    fall in a block. A slip may pass the target at a high or low point of the sawtooth, but slips
    that are out of date don't carry the average past it.

## Other rules
- Reads are waiting until one of them finds the target there. Until then, covering appends nothing,
  a gap gets no stand-ins past the target, and a pause isn't another underrun.
- A read is all or nothing. Items that are left when a stream ends, short of a read or of the
  target, stay in the user's buffer.
- A read that returns none still counts as a tick of the consumer's clock, and refused items as
  ticks of the producer's. So neither should be retried.
- After a gap between reads, the ratio moves by no more than its limit allows in the time that the
  target lasts.
- The drift comes from about the last 6.4 response times of each stream. If pauses and stalls leave
  too little of that to measure, the last estimate stands.
- With a response time under 5 s, estimates are judged by the most punctual report of each tenth of
  it, and not of each half second.
- A stream isn't measured if its rate is further from the claimed one than the limit for a stutter.
  With a response time over 10 s, that narrows toward `max_trim`, even if both are off alike.
- Up to a 64th of the target is left owed, in either direction, before any slip is made.
- Slips go to the earliest harmless places. The average fill that limits them is taken to the
  nearest item, and leaves out stand-ins that are past the newest item. Once only those stand-ins
  are left, it counts what the silent producer is guessed to have made.
- An underrun or a discard cancels the whole slips that are owed, and keeps the fraction.
- Items that `discard_to` removes count as dropped. Discarding to below the target makes reads wait,
  and is a discard even if there's nothing to remove. Any other call that removes nothing isn't one.
- A matcher may be used for both kinds of read, and each kind keeps its own fraction. Once
  conversions have delivered the target with no schedule between them, the whole slips that are owed
  are canceled, and the ratio steers the fill back instead.
- A position may be any Int, even a negative one.
- A block with no new items sets the time that the next write can't be before, but changes neither
  the drift nor where the ratio is heading.
- For a missing item, "on time" is as late as the last four targets or so of items that came. That
  starts afresh after an underrun, a jump or a new numbering. Items from before a covered silence
  count for less the longer it was, and for next to nothing after a few response times.
