# Reviews

## 2027-01-07, of commit 3a42653
One bug was found, and it takes three bad arrival stamps. Unless a case says otherwise, the wait is 60 s, the memory time 600 s and the spread 10 s. Parts are from one sender, on reference 7, with no sent time. `1/2 "a"` is part 1 of 2, and times are in seconds.

### What was tried
All of it went through the released C library, and only the bug below was wrong.
- 1.8 million generated calls, against a new model written from NOTES.md. They had each form of a number, both codings, national tables, stray escapes and surrogates, parts with and without sent times, steps back, flushes, and times at both ends of their range.
- Messages of 255 parts built from known text, in both codings, shuffled and repeated, with characters across the cuts.
- 5 million random or damaged parts that end at an unreadable page, and null pointers for empty fields.
- 8 million pushes from 300,000 senders, with level memory. 500,000 parts on one reference took about 2 s, at spreads from zero to 10^16 ms.
- One joiner handed through 20,000 threads, four joiners at once, and README.md's two samples.
- The limits that README.md and NOTES.md name. Those that could hurt are listed below.

### Bug: after two bad stamps in a row, a single one makes a payment come twice, even a day later
Give this to the sample caller. Lines 2, 3 and 7 are stamped a year ahead, and the last two lines repeat the payment 30 s after it arrived.

    0 MPESA 00 0 0178
    31536000000 MPESA 00 0 0178
    31536060000 MPESA 00 0 0178
    1000 MPESA 00 0 0178
    86400000 0712345678 00 1 0f050003070201a0e13c2806838100
    86401000 0712345678 00 1 0d050003070202e86f50d0ed06
    31536000000 MPESA 00 0 0178
    86430000 0712345678 00 1 0f050003070201a0e13c2806838100
    86431000 0712345678 00 1 0d050003070202e86f50d0ed06

**The right answer:** lines 8 and 9 are dropped as retransmissions, as they are without lines 2 and 3. NOTES.md says that a time far in the future "makes nothing be forgotten, unless another comes that's a whole wait later still, before the true clock has moved on". That allows lines 2 and 3 to lose what was held then, which was nothing. No such stamp follows line 7, and the true clock had run for a day before it. README.md says "A few bad stamps are survived", and rule 5 forbids the second delivery.

**What it did:** it printed `0712345678 #7: whole "Pay 100 to Ann"` twice. The same happens with sent times, and with the bad stamps on `expire` and a true `expire` every second of the day between. Among 1,000 remembered short messages with sent times, one later bad stamp let 4 come twice, and 100 let 400. Without the first two bad stamps, none did.

Doubts are lost too. Begin with lines 1 to 4. 1/2 "Pay 100 " at 86,400. 1/2 "Pay 9000 " at 86,401. 2/2 "to Bob" at 86,402. Expire at 31,536,000, and then at 86,403. 2/2 "to Ann" at 86,404. 1/2 "Pay 5 " at 86,405 should return doubtful "Pay 5 to Ann", and returned it whole.

### For the owner to decide
Each of these was seen, and follows the rules as they're written.
1. **One lost part can make every later message a whole mix.** 2/2 "to A0" at 0 has lost its first part. The sender then uses the reference every 30 s, with nothing lost or out of order: "Pay 100 " "to A1", "Pay 200 " "to A2", and so on. All five came back whole with the previous payee: "Pay 100 to A0", "Pay 200 to A1", …. README.md warns of a mix, but not that it goes on until the sender pauses. With sent times 5 s apart, only the first was whole, and the rest were doubtful.
2. **A copy that comes just after the memory time makes a whole mix.** "Pay 100 " "to Ann" is whole at 1, and its part 2 comes again at 601. 1/2 "Pay 9000 " at 630 returns whole "Pay 9000 to Ann", though its own part 2, "to Bob", comes at 631. The reference was reused after ten waits. README.md doesn't say that `remember_ms` has to outlast the carrier's last retry to prevent this.
3. **Sending an expired message again doesn't rescue it.** 1/2 "Pay 100 " at 0 expires at 60. Both parts come at 100 and 101, all with one sent time. Part 1 is dropped, and part 2 expires alone, with no guess. A third try at 200 is dropped entirely. README.md's "a message whose parts all arrive within one wait comes back whole" holds only of their first arrivals.
4. **Without sent times, a real repeat is lost, and a short message's copy is paid twice.** "Pay 100 " "to Ann", sent anew five minutes later on the same reference, returns nothing. "Pay 100" with no reference, retransmitted after 1 s, is whole both times.
5. **Two phones can still be one sender.** 1/2 "Pay 100 " from +254298123456 and 2/2 "to Bob" from +298123456 (nine digits in all, with the Faroes' code) return whole "Pay 100 to Bob". A Tanzanian part written as 0712345678 likewise joins the message of +254712345678.
6. **One phone can still be two senders,** since the program departs from the ticket's "last nine digits" (NOTES.md, questions 1 and 2). Parts from +447712345678 and 07712345678 don't join. A message from 0712345678 that's retransmitted as 011254712345678 is delivered twice.
7. **One stamp far in the future does lasting harm.** It expires every sender's waiting message. If it's on 2/2 "to Ann", that sender's real 2/2 "to Ann" on the reference is still dropped a day later, even after a flush.
8. **A restart can make a whole mix.** 1/2 "Pay 100 " is flushed. A new joiner gets its 2/2 "to Ann", and then 1/2 "Pay 9000 ", and returns whole "Pay 9000 to Ann".
9. **Text after a gap can be wrong, with no mark.** If the escape of "€50" was in the lost part, the fragment reads "e50". After an odd cut in sixteen-bit text, the whole fragment is garbled.
