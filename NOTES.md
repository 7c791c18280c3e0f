# Notes

## Open questions for the owner
1. **Can the gateway keep giving different stamps that are far in the past, as it would if one route stamped in seconds?** Those look just like the true clock running among stamps from the future, which has to be survived. Rule 5 comes first, so memory may grow for as long as they come less than three waits apart. One stamp that's stuck, such as 0, does no such harm.

## Rules that must always hold
1. Parts from different senders are never joined. Numbers with different country codes, each written after a +, are never one sender.
2. A message with a missing part is never delivered as complete.
3. Conflicting versions of a part are never silently overwritten.
4. A character split across parts comes out whole, also if either part names its table and the other names none.
5. A retransmission never delivers a message twice.
6. No part vanishes: each is refused, reported as a retransmission, or returned in exactly one message.
7. No message holds two parts that were sent more than the spread apart.
8. Suppose each message's parts have sent times within the spread of each other, and further than that from every other message's on its reference. Then no mix ever comes back, and, while the clock runs forward, a message whose parts all arrive within one wait comes back whole, however alike the messages are.
9. Parts with a sent time and parts without never join, end each other's messages, count as each other's copies or put each other in doubt.
10. Whichever of its Kenyan forms a customer's number has from part to part, the answers are the same, except for the form of the sender that a message gives.
11. A sender that isn't a phone number, such as a name or a short code, only matches the very same bytes.
12. Bad stamps that README.md says are survived never make a payment come twice or a doubt be lost.
13. Memory stays level under a steady stream, after bad stamps too. The open question has the one kind that makes it grow while they last.

## Other rules
### For senders
- A sender is a phone number if it's nine or more of the digits 0 to 9, with or without one + in front, and nothing else.
- A + followed by exactly nine digits is foreign, and only matches the very same bytes. That goes for +712345678 too.
- Other phone numbers are Kenyan, and match on their last nine digits, if all that comes before those is a +, zeros, and 254 or 2540, in that order and each optional.
- Any other phone number is foreign, and matches on all its digits after any leading zeros. A foreign number never matches a Kenyan one.
- The match counts wherever senders are compared: in joining, conflicts, retransmissions, doubts and guesses, with sent times and without.
- A message gives its sender exactly as it was written on the first of its parts to be pushed. A part that was dropped or refused isn't one of its parts.

### For every part
- A part is the standard's own (3GPP TS 23.040): the length byte TP-UDL and then the user data, with the sender, the times, TP-DCS and TP-UDHI passed beside it. A gateway with a frame of its own takes that off first.
- Parts belong together only if their sender, reference, reference width (8 or 16 bits), total and coding (seven-bit or sixteen-bit) all match. Each part may name its own national tables. A part with another total or coding doesn't end the message that's waiting on its reference.
- The wait runs from the first of a message's parts to be pushed, and later parts don't extend it. A part that arrives just as it ends is too late.
- A retransmission has the same number, codes, tables and sent time (or lack of one) as a part that it could belong with, and that was accepted less than `remember_ms` ago or is still waiting. Copies don't extend that time, and rule 5 holds only within it.
- Waiting, expiry, flushing and memory go by arrival times alone.
- Arrival times may step back. A call that's stamped up to one wait before the latest so far finds nothing forgotten early. A part that's stamped a whole wait before its message began ends that message as expired, and begins another.
- A time far in the future expires every waiting message, but things are only forgotten by a time that's believed.
- Each stamp is believed at once, however early, unless it's more than a wait ahead of the last that was. Such a leap is only believed if a stamp comes that's a whole wait later still, before any other is believed.
- A stuck stamp changes nothing in what's believed. That's a repeat of the last one believed, or of the last that fell back by more than a wait, unless the clock has gone on from there.
- A part that's stamped far in the future waits until then, unless a flush or another part that goes to its message ends it, and its copies are dropped until then too.
- A part is refused if its length is wrong, its header is damaged, its number is impossible, its sender is empty, it's binary or compressed, or it names a table that wasn't supplied. A refused part leaves a gap.
- Header elements other than references and language shifts are ignored, and if one is repeated, the last counts. Reserved coding schemes are read as seven-bit text.
- A split character is read by the extension table of the part that holds its escape. If that's the default one, it's read by that of the part that holds the rest.
- An escape followed by a septet with no extension character gives the character in the basic table of the septet's part, and two escapes give a space.
- A septet with no character, an escape at the very end, half a surrogate pair and an odd last byte each give U+FFFD.
- Text after a gap is read as if it began with a new character, so a character that the gap cut in two may show there as a different one.

### For parts with a sent time
- A sent time is any signed 64-bit number of milliseconds, zero included, and is never compared with an arrival time. The spread may be zero, and a negative one is refused at setup.
- Dropping a retransmission casts no doubt. A short message with no reference is one too, if its sender, coding, tables, codes and sent time match within `remember_ms`.
- A part fits a waiting message if it belongs with it, and was sent within the spread of every part in it. Exactly the spread counts as within. A part that fits none begins a message and disturbs none, so any number may wait on one reference.
- A part that fits several goes to the one whose first part was pushed first. If that one already has its number, even with the same words, it's returned as a conflict. If it began a whole wait after the part's stamp, it's returned as expired. Either way the part begins another message, and doesn't try the others that it fits.
- A complete message of several parts is doubtful just if it has a rival. That's an accepted part that could belong with it, isn't the same as any of its own, was sent within the spread of one of them, and arrived less than `remember_ms` before the message began, or later.
- An incomplete message has no guess.
- A message gives its parts' earliest sent time.
- A backlog on one reference mustn't make each push slow.

### For parts without one
- A short message with no reference is returned each time that it comes, since a customer may send the same words twice.
- A message is doubtful if any of its parts came while its reference was in doubt. That's for one wait after a message ends as incomplete or doubtful, and after a part is dropped, unless it's a copy of one that's still waiting. So after a loss or a late copy, a busy reference stays doubtful until it's been quiet for one wait. The doubt only covers parts that could belong together, and never a message of one part.
- A real retransmission casts that doubt too, since it can't be told from a new message's part with the same words.
- A message that expired or was flushed counts as ending when its wait ran out, and none counts as ending before the latest stamp on its parts.
- A doubt that would last more than three waits past a doubtful message is cut to two.
- A guess uses the latest copy that was dropped for each gap, and only if that arrived within one wait of the message's start. A gateway should never act on a guess as if it were whole.
