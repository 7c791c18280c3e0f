# Reviews

## 2027-01-07, of commit 3a42653
One bug was found, and it takes three bad arrival stamps. Unless a case says otherwise, the wait is 60 s, the memory time 600 s and the spread 10 s. Parts are from one sender, on reference 7, with no sent time. `1/2 "a"` is part 1 of 2, and times are in seconds.

### What was tried
All of it went through the released C library, and only the bug below was wrong.
- 1.8 million generated calls, against a new model written from NOTES.md. They had each form of a number, both codings, national tables, stray escapes and surrogates, parts with and without sent times, steps back, flushes, and times at both ends of their range.
- Messages of 255 parts built from known text, in both codings, shuffled and repeated, with characters across the cuts.
- 5 million random or damaged parts that end at an unreadable page, and null pointers for empty fields.
- 8 million pushes from 300,000 senders, with level memory. 500,000 parts on one reference took about 2 s, at spreads from zero to 10^16 ms.
- One joiner handed through 20,000 threads, four joiners at once, and README.md's two samples.
- The limits that README.md and NOTES.md name. Those that could hurt are listed below.

### Bug: after two bad stamps in a row, a single one makes a payment come twice, even a day later
Give this to the sample caller. Lines 2, 3 and 7 are stamped a year ahead, and the last two lines repeat the payment 30 s after it arrived.

    0 MPESA 00 0 0178
    31536000000 MPESA 00 0 0178
    31536060000 MPESA 00 0 0178
    1000 MPESA 00 0 0178
    86400000 0712345678 00 1 0f050003070201a0e13c2806838100
    86401000 0712345678 00 1 0d050003070202e86f50d0ed06
    31536000000 MPESA 00 0 0178
    86430000 0712345678 00 1 0f050003070201a0e13c2806838100
    86431000 0712345678 00 1 0d050003070202e86f50d0ed06

**The right answer:** lines 8 and 9 are dropped as retransmissions, as they are without lines 2 and 3. NOTES.md says that a time far in the future "makes nothing be forgotten, unless another comes that's a whole wait later still, before the true clock has moved on". That allows lines 2 and 3 to lose what was held then, which was nothing. No such stamp follows line 7, and the true clock had run for a day before it. README.md says "A few bad stamps are survived", and rule 5 forbids the second delivery.

**What it did:** it printed `0712345678 #7: whole "Pay 100 to Ann"` twice. The same happens with sent times, and with the bad stamps on `expire` and a true `expire` every second of the day between. Among 1,000 remembered short messages with sent times, one later bad stamp let 4 come twice, and 100 let 400. Without the first two bad stamps, none did.

Doubts are lost too. Begin with lines 1 to 4. 1/2 "Pay 100 " at 86,400. 1/2 "Pay 9000 " at 86,401. 2/2 "to Bob" at 86,402. Expire at 31,536,000, and then at 86,403. 2/2 "to Ann" at 86,404. 1/2 "Pay 5 " at 86,405 should return doubtful "Pay 5 to Ann", and returned it whole.

### For the owner to decide
Each of these was seen, and follows the rules as they're written.
1. **One lost part can make every later message a whole mix.** 2/2 "to A0" at 0 has lost its first part. The sender then uses the reference every 30 s, with nothing lost or out of order: "Pay 100 " "to A1", "Pay 200 " "to A2", and so on. All five came back whole with the previous payee: "Pay 100 to A0", "Pay 200 to A1", …. README.md warns of a mix, but not that it goes on until the sender pauses. With sent times 5 s apart, only the first was whole, and the rest were doubtful.
2. **A copy that comes just after the memory time makes a whole mix.** "Pay 100 " "to Ann" is whole at 1, and its part 2 comes again at 601. 1/2 "Pay 9000 " at 630 returns whole "Pay 9000 to Ann", though its own part 2, "to Bob", comes at 631. The reference was reused after ten waits. README.md doesn't say that `remember_ms` has to outlast the carrier's last retry to prevent this.
3. **Sending an expired message again doesn't rescue it.** 1/2 "Pay 100 " at 0 expires at 60. Both parts come at 100 and 101, all with one sent time. Part 1 is dropped, and part 2 expires alone, with no guess. A third try at 200 is dropped entirely. README.md's "a message whose parts all arrive within one wait comes back whole" holds only of their first arrivals.
4. **Without sent times, a real repeat is lost, and a short message's copy is paid twice.** "Pay 100 " "to Ann", sent anew five minutes later on the same reference, returns nothing. "Pay 100" with no reference, retransmitted after 1 s, is whole both times.
5. **Two phones can still be one sender.** 1/2 "Pay 100 " from +254298123456 and 2/2 "to Bob" from +298123456 (nine digits in all, with the Faroes' code) return whole "Pay 100 to Bob". A Tanzanian part written as 0712345678 likewise joins the message of +254712345678.
6. **One phone can still be two senders,** since the program departs from the ticket's "last nine digits" (NOTES.md, questions 1 and 2). Parts from +447712345678 and 07712345678 don't join. A message from 0712345678 that's retransmitted as 011254712345678 is delivered twice.
7. **One stamp far in the future does lasting harm.** It expires every sender's waiting message. If it's on 2/2 "to Ann", that sender's real 2/2 "to Ann" on the reference is still dropped a day later, even after a flush.
8. **A restart can make a whole mix.** 1/2 "Pay 100 " is flushed. A new joiner gets its 2/2 "to Ann", and then 1/2 "Pay 9000 ", and returns whole "Pay 9000 to Ann".
9. **Text after a gap can be wrong, with no mark.** If the escape of "€50" was in the lost part, the fragment reads "e50". After an odd cut in sixteen-bit text, the whole fragment is garbled.

## 2027-01-07, a second review, of commit 49d2157
This one looked where the first didn't. One bug was found, which takes a step back of the clock and two bad stamps. The code hasn't changed, so the first review's bug is open too. Settings and notation are as above.

### What was tried
All of it went through the released C library.
- A careless but legal caller, for 300,000 pushes: buffers and tables wiped after each call, the joiner moved between calls, junk in an absent sent time and in spare bits, and messages read after the joiner was dropped. The answers were the same as a tidy caller's, and the same inside `joiner_TRY`.
- Running out of memory at each of a stream's 4,369 allocations, under AddressSanitizer. Each call stopped cleanly, and nothing leaked. A `joiner_Heap` stayed level over 3 million pushes.
- Texts, senders and sent times chosen to collide in a weak hash, in 123 streams of 200,000 parts. None took 2 s.
- 2.3 million runs with sent times, against what was really sent: every order of six parts from two or three messages on one reference, with copies and late parts. Each whole mix was of the kind that README.md warns of.
- README.md's figures for memory, stamps in the past, bad stamps after a step back, routes that differ in more than the number's form, and tables that change at a cut.
- The `every method` claim, which joiner.h lists as "not proved". In a copy whose `flush` changes a setting, `stet prove` reports that claim as false, so the prover does check it.

### Bug: after the clock steps back, two bad stamps make a payment come twice, though the true clock ran between them
Give this to the sample caller. Line 5 steps back by 50 s, which is allowed. Lines 6 and 8 are stamped a year ahead, and between them the true clock goes from 110 to 150. The last two lines repeat the payment 51 s after it arrived.

    0 MPESA 00 0 0178
    100000 0712345678 00 1 0f050003070201a0e13c2806838100
    101000 0712345678 00 1 0d050003070202e86f50d0ed06
    160000 MPESA 00 0 0178
    110000 MPESA 00 0 0178
    31536000000 MPESA 00 0 0178
    150000 MPESA 00 0 0178
    31536060000 MPESA 00 0 0178
    151000 0712345678 00 1 0f050003070201a0e13c2806838100
    152000 0712345678 00 1 0d050003070202e86f50d0ed06

**The right answer:** lines 9 and 10 are dropped as retransmissions, as they are without line 4 or without line 6. NOTES.md says that a call stamped up to one wait before the latest "finds nothing forgotten early". It also says that a time far in the future makes nothing be forgotten, unless a later one comes "before the true clock has moved on". Here it had moved on by 40 s, though not back up to 160. Rule 5 forbids the second delivery.

**What it did:** it printed `0712345678 #7: whole "Pay 100 to Ann"` twice. The same happens with sent times, with a true call in every second between the bad ones, and with a step back of only 2 s. Unlike the first review's bug, it needs no two bad stamps in a row, so try both inputs on any fix.

Doubts are lost too. Push short messages at 0, 100 and 160. 1/2 "Pay 100 " at 110. 1/2 "Pay 9000 " at 111. 2/2 "to Bob" at 112. Then lines 6 to 8. 2/2 "to Ann" at 151. 1/2 "Pay 5 " at 152 should return doubtful "Pay 5 to Ann", as it does without the push at 160, and returned it whole.

### For the owner to decide
Each of these was seen, and follows the rules as they're written. The numbers go on from the list above.

10. **If only some routes give sent times, a payment comes twice.** README.md says to pass them "with every part from a link or with none", but a customer's parts take several routes. "Pay 100 " "to Ann" with sent times, retransmitted 30 s later by a route without them, is whole both times. And if "Pay 100 " and "to Bob" take the first route, while "to Ann" and "Pay 9000 " take the second, "Pay 9000 to Ann" is whole, with nothing lost.
11. **A retransmission that a route alters comes twice.** The same message is whole again if its sent times are 30 s later, or its reference is widened to 16 bits. A short message is whole again if its sent time differs by 1 ms.
12. **README.md's "A few bad stamps are survived" doesn't hold for stamps in the past.** They break the limit on stepping back, but an unset stamp of 0 is a likely slip.
    - The short message "Pay 100", sent at 5, is stamped 0 when the clock reads 1,000. Its copy at 1,001 is whole again. So is a well-stamped message's copy that's stamped far ahead.
    - 1/2 "Pay 100 " is stamped 0 in the same way. 2/2 "to Ann" at 1,001. 1/2 "Pay 9000 " at 1,002 returns whole "Pay 9000 to Ann", though "Pay 100 " has just come back as expired.
    - Two such stamps end a true doubt. 1/2 "Pay 100 " at 1,000. 1/2 "Pay 9000 " at 1,001. 2/2 "to Bob" at 1,002. Both parts of another message are stamped 0, or 800. 2/2 "to Ann" at 1,004. 1/2 "Pay 5 " at 1,005 returns whole "Pay 5 to Ann", which is doubtful if those two are stamped 1,003.
13. **Sent times don't stop a whole mix inside the spread.** 1/2 "Pay 100 ", sent at 0, and 2/2 "to Bob", sent at 5, return whole "Pay 100 to Bob". Only the second mix, "Pay 9000 to Ann", is doubtful, and by then the first has been delivered.
14. **One harmless copy can make every later message doubtful.** With no sent times, a delivered message's part 2 comes again at 5. The sender then uses the reference every 50 s, with nothing lost. All five messages were doubtful, and that lasts until the sender pauses.
15. **Time in the gateway's own queue comes out of the wait.** Parts arrive at 0 and 2, but the clock reaches 60, and a call says so, before the second is pushed. The message comes back as two incomplete ones. README.md says to call `expire` every second, but not to push what's queued first.
16. **`joiner_TRY` saves the process, but not the waiting messages.** With a heap limited to 10 MB, a push stopped while 4,160 were waiting, and the flush then gave `joiner_HEAP_LOST`. README.md doesn't say that this is as bad as a restart with no flush.
17. **A waiting part takes nearly twice the memory that README.md gives.** 300,000 first parts took 1,570 bytes each, or 2,460 with sent times, against 800 and 1,400. After they were all forgotten, the joiner still held 770 or 940 bytes for each, until it was dropped. Steady streams stayed within README.md's figures.
18. **A split character is read by the second part's table.** Part 1 names the Turkish extension table and ends in the escape of "Ş". Part 2 names no table. The message is whole, and reads "to Sen" for "to Şen". NOTES.md doesn't say which part's table counts.
19. **Text can hold a zero byte, and README.md's sample stops printing there.** Sixteen-bit "10", U+0000, "00" comes back with all five bytes, and `%.*s` prints "10". gateway.c escapes it.
20. **One wrong bit can pass a part off as a whole message.** If the reference element's identifier reads 01 for 00, the element is ignored, and part 1 of 2 comes back as whole "Pay 100 ", with no reference.
