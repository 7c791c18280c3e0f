254700000001: whole "Salio"
line 9: dropped as a retransmission
254700000002 #7: whole "Nimepokea €20, asante"
254700000001 #7: whole "Tuma Ksh 1500 kwa Wanjiku"
254700000003 #300: whole "Asante 💰 sana"
line 18: refused, as its length is wrong
254700000003 #9: expired, missing 2, 1-1 "Lipa bili ", 3-3 "kesho"
254700000002 #8: conflict at part 1, missing 2, 1-1 "Tuma 50 "
254700000002 #8: doubtful "Tuma 900 kwa Ali"
line 29: dropped as a retransmission
254700000004 #7: whole "Tuma 100 kwa Ali", sent at 0
line 39: dropped as a retransmission
254700000004 #7: whole "Tuma 9000 kwa Ali", sent at 20001
254700000001: whole "Salio", sent at 9223372036854775807
line 44: dropped as a retransmission
0712345678 #7: whole "Tuma 100 kwa Ali"
line 50: dropped as a retransmission
254700000001 #7: flushed, missing 2, 1-1 "Tuma Ksh 2", may be "Tuma Ksh 200 kwa Wanjiku"
254700000001 #8: flushed, missing 1, 2-2 "leo"
254700000004 #7: flushed, missing 2, 1-1 "Tuma 5 ", sent at -20001
+255712345678 #7: flushed, missing 1, 2-2 "kwa Ali"
