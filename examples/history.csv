reader,Nov 6,Nov 13,Nov 20,Nov 27,Dec 4,Dec 11,Dec 18,Jan 1
r01,1,1,1,1,1,1,1,0
r02,1,1,1,1,1,1,1,1
r03,0,1,1,0,0,0,0,1
r04,0,0,0,0,0,0,0,0
r05,1,1,0,1,0,1,1,1
r06,1,0,0,1,1,0,1,0
r07,0,1,0,1,0,0,0,1
r08,0,0,0,0,1,1,1,0
r09,0,0,0,0,1,0,1,0
r10,0,0,1,1,0,0,1,0
r11,0,1,0,0,0,0,0,0
r12,1,1,0,0,0,0,1,0
r13,0,1,1,0,0,0,0,0
r14,0,0,0,0,0,0,0,0
r15,1,1,1,1,1,1,1,1
r16,1,1,1,1,1,1,1,1
r17,0,0,0,0,0,0,1,0
r18,1,0,0,0,0,0,0,0
r19,-,-,0,0,0,1,0,0
r20,-,-,-,1,1,1,1,1
r21,-,-,-,-,0,0,0,1
r22,-,-,-,-,-,1,1,1
r23,-,-,-,-,-,-,0,1
r24,-,-,-,-,-,-,-,-
