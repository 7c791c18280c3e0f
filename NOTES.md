# Notes

## Open questions for the owner
1. **What is a "length-prefixed part"?** It's taken to be the text message standard's own (3GPP TS 23.040): the length byte TP-UDL and then the user data, with the sender, the arrival time, TP-DCS and TP-UDHI passed beside it. A gateway with a frame of its own has to take that off first.
2. **What should happen to a message that may be a mix of two?** Just after a message has lost a part, nothing shows whether the next part under its reference is that one or belongs to a new message. As this is about money, such a message is returned as *doubtful*, with its text, and not as whole. The gateway decides what to do with it.
3. **How long can a part be delayed?** The brief doesn't say, so the gateway sets it. It matters: if a new message's parts exactly fill a waiting one's gaps before any of them conflicts, the mix comes out whole. A message whose first part is lost may start its wait up to a wait late, so keep the wait under *half* the time that the busiest sender takes to reuse a reference. A part that comes after its message's doubt has lapsed can also end up in a whole mix.
4. **Is a short message that comes twice a retransmission?** With no reference there's no telling it from a customer who sent the same words twice, so both are returned.
5. **What if two messages on one reference share a part word for word?** While the first is remembered, the second's part can't be told from a retransmission, and is dropped. The second message then comes out incomplete, with a *guess* at its full text, and if all its parts are shared, nothing comes out. Should the gateway act on a guess? A third message could also fill the gap, so a dropped part puts its reference in doubt. The price is that a real retransmission does too, if the reference is reused within one wait of it. Is that the right trade?
6. **How far can the clock step back?** Memory has to be freed some time, so there has to be a limit. It's taken to be one wait: what has lapsed is kept for that much longer. A time that's further ahead of a later call counts as "far in the future" below. A few bad stamps are survived, but a clock that leaps ahead and stays there makes doubts and remembered parts lapse early, so a mix can come out whole, or a message twice. If the gateway's clock can do that, stamp the parts by a monotonic one.
7. **Does anything have to survive a restart?** Nothing does. A new joiner delivers a retransmitted message again, and can make a whole mix from the stray part of one that was flushed. Until `remember_ms` after a restart, the gateway has to allow for both. The alternative is for the library to save its state.
8. **Should a message with another total or coding end the one that's waiting on its reference?** It shows that the reference was reused, but the two may only be overlapping, so both are kept. A third message can then still fill the first one's gap, as in question 3. Ending the first would stop that, and would break up overlapping messages that now come out whole.
9. **Do any senders cut sixteen-bit text after an odd number of bytes?** The standard forbids it, and such a message still comes out right if it's complete. But if a gap ends at such a cut, the whole fragment after it is read one byte out of step, and is garbled. Lining it up would take a guess at what the text is.

## Rules that must always hold
1. Parts from different senders are never joined.
2. A message with a missing part is never delivered as complete.
3. Conflicting versions of a part are never silently overwritten.
4. A character split across parts comes out whole.
5. A retransmission never delivers a message twice.
6. No part vanishes: each is refused, reported as a retransmission, or returned in exactly one message.

## Other rules
- Parts belong together only if their sender, reference, reference width (8 or 16 bits), total and coding (seven-bit or sixteen-bit) all match. Each part may name its own national tables.
- The wait runs from the first of a message's parts to be pushed, and later parts don't extend it. A part that arrives just as it ends is too late.
- A retransmission has the same number, codes and tables as a part that was accepted under that sender and reference less than `remember_ms` ago, or that's still waiting. Copies don't extend that time, and rule 5 holds only within it.
- A message is doubtful if any of its parts came while its reference was in doubt. That's for one wait after a message ends as incomplete or doubtful, and after a part is dropped, unless it's a copy of one that's still waiting. So after a loss or a late copy, a busy reference stays doubtful until it's been quiet for one wait. The doubt only covers parts that could belong together, and never a message of one part.
- A message that expired or was flushed counts as ending when its wait ran out, and none counts as ending before the latest stamp on its parts.
- A guess uses the latest copy that was dropped for each gap, and only if that arrived within one wait of the message's start.
- Arrival times may step back. A call that's stamped up to one wait before the latest so far finds nothing forgotten early. A part that's stamped a whole wait before its message began ends that message as expired, and begins another.
- A time far in the future expires every waiting message. It makes nothing be forgotten, unless another comes that's a whole wait later still, before the true clock has moved on.
- A part that's stamped far in the future waits until then, unless a flush or another part of its reference ends it, and its copies are dropped until then too. A doubt that would last more than three waits past a doubtful message is cut to two.
- A part is refused if its length is wrong, its header is damaged, its number is impossible, its sender is empty, it's binary or compressed, or it names a table that wasn't supplied. A refused part leaves a gap.
- Header elements other than references and language shifts are ignored, and if one is repeated, the last counts. Reserved coding schemes are read as seven-bit text.
- An escape followed by a septet with no extension character gives the basic character, and two escapes give a space.
- A septet with no character, an escape at the very end, half a surrogate pair and an odd last byte each give U+FFFD.
- Text after a gap is read as if it began with a new character, so a character that the gap cut in two may show there as a different one. Question 9 has a worse case.
