# Notes

## Rules that must always hold
1. Parts from different senders are never joined. Numbers with different country codes, each written after a +, are never one sender, and a sender that isn't a phone number only matches the very same bytes. Whichever of its Kenyan forms a customer's number has from part to part, the answers are the same, except for the form that a message gives.
2. A message with a missing part is never delivered as complete.
3. Conflicting versions of a part are never silently overwritten.
4. A character split across parts comes out whole, also if either part names its table and the other names none.
5. Within the memory time, a retransmission never delivers a message twice. Nor do the bad stamps that README.md says are survived, and they lose no doubt either.
6. No part vanishes: each is refused, reported as a retransmission, or returned in exactly one message.
7. No message holds two parts that were sent more than the spread apart.
8. Suppose each message's parts have sent times within the spread of each other, and further than that from every other message's on its reference. Then no mix ever comes back, and, while the clock runs forward, a message whose parts all first arrive within one wait comes back whole, however alike the messages are.
9. Parts with a sent time and parts without never join, end each other's messages, count as each other's copies or put each other in doubt.
10. Memory stays level under a steady stream, after bad stamps too. Rule 5 comes first, so it may grow while different stamps in the past keep coming.

## Other rules
These are the ones that neither SPEC.md nor README.md gives.

### For every part
- A part is the standard's own (3GPP TS 23.040): the length byte TP-UDL and then the user data, with the sender, the times, TP-DCS and TP-UDHI passed beside it. A gateway with a frame of its own takes that off first.
- A part can't be read if its length is wrong, its header is damaged, its number is impossible, or it's binary or compressed. A refused part leaves a gap.
- Header elements other than references and language shifts are ignored, and if one is repeated, the last counts. Reserved coding schemes are read as seven-bit text.
- A phone number is Kenyan if all that comes before its last nine digits is a +, zeros, and 254 or 2540, in that order and each optional. The exception is a + alone.
- A part with another total or coding doesn't end the message that's waiting on its reference, and so doesn't prevent a mix. Each part may name its own national tables.
- Two parts are the same if they could belong together, and have the same number, codes, tables and sent time (or lack of one). Copies don't extend the memory time.
- A part that's dropped or refused isn't one of a message's parts, so it doesn't give the message its form of the sender.

### For text
- An escape followed by a septet with no extension character gives the character in the basic table of the septet's part, and two escapes give a space.
- A septet with no character, an escape at the very end, half a surrogate pair and an odd last byte each give U+FFFD.
- Text after a gap is read as if it began with a new character, so a character that the gap cut in two may show there as a different one.

### For the clock
- Waiting, expiry, flushing and memory go by arrival times alone. Later parts don't extend a wait, and a part that arrives just as it ends is too late.
- Things are only forgotten by a time that's believed, and a call that's stamped up to one wait before the latest finds nothing forgotten early. Each stamp is believed at once, however early, except for a leap or a stuck stamp. A leap is more than a wait ahead of the last stamp that was believed, and is only believed if one comes that's a whole wait later still, before any other is believed. A stuck stamp changes nothing. It's a repeat of the last one believed, or of the last that fell back by more than a wait, unless the clock has gone on from there. A flush or a refused part gives no stamp.
- What's lost to stamps that weren't survived stays lost, but bad stamps are survived again from the next true time that no call has given before.
- A part that's stamped far in the future waits until then, unless a flush or another part that goes to its message ends it, and its copies are dropped until then too.

### For parts with a sent time
- A sent time is any signed 64-bit number of milliseconds, zero included, and is never compared with an arrival time. The spread may be zero, and a negative one is refused at setup. Exactly the spread counts as within it.
- Any number of messages may wait on one reference, and such a backlog mustn't make each push slow.
- If a part's message already has its number, even with the same words, that's returned as a conflict. If it began a whole wait after the part's stamp, it's returned as expired, as it is without sent times. Either way the part doesn't try the other messages that it fits.
- A complete message of several parts is doubtful just if it has a rival. That's an accepted part that could belong with it, isn't the same as any of its own, was sent within the spread of one of them, and arrived less than the memory time before the message began, or later. So dropping a retransmission casts no doubt.

### For parts without one
- A reference is in doubt for one wait after a message ends as incomplete or doubtful, and after any part is dropped, unless it's a copy of one that's still waiting. The doubt only covers parts that could belong together, and never a message of one part.
- A message that expired or was flushed counts as ending when its wait ran out, and none counts as ending before the latest stamp on its parts.
- A doubt that would last more than three waits past a doubtful message is cut to two.
- A guess uses the latest copy that was dropped for each gap, and only if that arrived within one wait of the message's start.
