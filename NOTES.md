# Notes

## Open questions for the owner
1. **What is a "length-prefixed part"?** It's taken to be the text message standard's own (3GPP TS 23.040): the length byte TP-UDL and then the user data, with the sender, the arrival time, TP-DCS and TP-UDHI passed beside it. A gateway with a frame of its own has to take that off first.
2. **What should happen to a message that may be a mix of two?** Just after a message has lost a part, nothing shows whether the next part under its reference is that one or belongs to a new message. As this is about money, such a message is returned as *doubtful*, with its text, and not as whole. The gateway decides what to do with it.
3. **How long can a part be delayed?** The brief doesn't say, so the gateway sets it. It matters: if a sender reuses a reference within that wait, and the new message's parts exactly fill the old one's gaps before any of them conflicts, then sender, reference and arrival time can't reveal the mix. Keep the wait shorter than the time that the busiest sender takes to reuse a reference.
4. **Is a short message that comes twice a retransmission?** With no reference there's no telling it from a customer who sent the same words twice, so both are returned.
5. **What if two messages on one reference share a part word for word?** While the first is remembered, the second's part can't be told from a retransmission, and is dropped. The second message then comes out incomplete, with a *guess* at its full text. Should the gateway act on a guess?

## Rules that must always hold
1. Parts from different senders are never joined.
2. A message with a missing part is never delivered as complete.
3. Conflicting versions of a part are never silently overwritten.
4. A character split across parts comes out whole.
5. A retransmission never delivers a message twice.
6. No part vanishes: each is refused, reported as a retransmission, or returned in exactly one message.

## Other rules
