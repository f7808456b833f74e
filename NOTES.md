# Notes

## Rules that must always hold
They're in a user's words. README.md explains the terms, and gives [the limits](README.md#limits)
that they mention.

### Items
1. No item goes missing or appears from nowhere: items written plus repeats equal items read,
   dropped and still buffered. Stand-ins count as written. Skipped and overwriting items don't, and
   items that don't fit are refused, and count as neither written nor dropped.
2. No fraction of an item is lost between calls, however the stream is cut into blocks.
3. Nothing is dropped or repeated except where I said that it's harmless.
4. I'm never told to read an item that isn't there, or to store one that doesn't fit.
5. A report of 0 items changes nothing, and nor does one that's out of order.

### Numbered blocks
6. Every item of a block is skipped, overwrites, is stored or is refused, and a new one is never
   skipped. Within one numbering, no item gets two places or goes in out of order, and between
   breaks each sits exactly where its position says.
7. Among blocks that come in order, one stray gets no more real items skipped than twice the
   capacity plus two blocks.
8. Covering changes neither the drift nor where the ratio is heading. Its stand-ins never pass the
   capacity, or reach more than the longest gap past the newest item. It appends no more than I ask
   for, even if a schedule then has no stand-in to drop, and its drops wait for the silence to end.

### The drift
9. The drift depends on my settings, timestamps, counts and positions alone, whatever reads,
   covering, overflows and discards do to the buffer, and whatever drift I say to expect.
10. Within the limits, a paused stream is never mistaken for drift, in a silence or out of one, and
    however long my buffer or my response time. `jitter` draws the line between a pause and noise.
    After a pause the ratio may steer the fill back to its target, but the drift may not move. That
    comes before having an estimate: one that's in doubt is refused, and the last one stands or the
    drift stays none. But with exact timestamps, and clocks within `max_trim`, real drift is found
    between the pauses, and ordinary talk and lost packets get an estimate.
11. My fill is steered around the last estimate of the drift, and a silent producer goes at it, for
    both kinds of read. Only while there's no estimate does the drift that I last said to expect
    take its place, or 0 if I gave none. That lasts through underruns, discards and new numberings,
    and if I give it during a silence, it goes for all of that silence. One that's beyond the
    ratio's range counts as the end of that range, and one that isn't a finite number is refused,
    and changes nothing.

### Steering
12. My ratio never leaves its range, and never changes faster than its limit between reads that ask
    for items, even if they return none. Before the first of those, it goes straight to the drift
    that I say to expect.
13. While both streams run, my buffer's real average settles near its target, and block transfers
    don't make the ratio wobble. That needs a response time of about 100 blocks or more, a capacity
    with room above the target for a block of each stream, and for schedules enough harmless places,
    wherever they fall in a block. A slip may pass the target at a high or low point of the
    sawtooth, but within the limits, slips that are out of date don't carry the average past it.
14. The ratio is steered as if missing items had come on time. Within the limits, neither loss,
    silence nor how far I cover shifts my delay. That holds for a covered silence of any length up
    to the longest gap, whenever it begins and for both kinds of read. My delay may shift by the
    error in rule 11's drift over the silence, and is steered back afterwards. A coarse clock or
    late reads shift it by no more than about the resolution or the lateness, however long the
    silence. A pause that can't be told from lateness may shift it by about its own length, until
    the silence ends.
15. Once I've asked to read items, only reads that deliver stand-ins for a silence change where the
    ratio is heading during it. If it isn't covered, the ratio only finishes the move that it had
    begun, even if I give a drift to expect.

## Other rules
- A read is all or nothing. Items that are left when a stream ends, short of a read, stay in the
  user's buffer.
- The drift comes from about the last 6.4 response times of each stream. If pauses and stalls leave
  too little of that to measure, the last estimate stands.
- With a response time under 5 s, estimates are judged by the most punctual report of each tenth of
  it, and not of each half second.
- A stream isn't measured if its rate is further from the claimed one than the limit for a stutter.
  With a response time over 10 s, that narrows toward `max_trim`, even if both are off alike.
- The average fill that limits slips is taken to the nearest item, and leaves out stand-ins that are
  past the newest item. Once only those stand-ins are left, it counts what the silent producer is
  guessed to have made.
- Items that `discard_to` removes count as dropped. Discarding to below the target is a discard even
  if there's nothing to remove. Any other call that removes nothing isn't one.
- A matcher may be used for both kinds of read, and each kind keeps its own fraction. When
  conversions cancel the slips that are owed, the ratio steers the fill back instead.
- A block with no new items sets the time that the next write can't be before, but changes neither
  the drift nor where the ratio is heading.
- For a missing item, "on time" is as late as the last four targets or so of items that came. That
  starts afresh after an underrun, a jump or a new numbering. Items from before a covered silence
  count for less the longer it was, and for next to nothing after a few response times.
