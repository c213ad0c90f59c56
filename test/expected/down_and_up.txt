Loudest whine: head, 37.0 dB at 637 rpm and 74 Hz

Sweep of input from 313 to 729 rpm
  pulses: 525 measured, 0 repaired, 0 outside the recording
  revolutions: 131 kept, 0 left out with more than 1 repaired pulse, 0 left out with a stray pulse
  windows of 8 revolutions: 62 used, 0 skipped as the speed changes too fast

No resonance was found.

Order 7.00: head
  head is input 7T : counter 19T, order 7
  whines at 313-727 rpm
  loudest: 37.0 dB at 637 rpm and 74 Hz

Order 14.00: head x2
  head x2 is input 7T : counter 19T, order 14
  whines at 313-727 rpm
  loudest: 31.0 dB at 697 rpm and 163 Hz

Level of each order against speed, in dB. Brackets mean no whine, and - not measured.
  rpm  7.00  14.00
  320  34.5   28.5
  340  34.3   28.3
  360  34.2   28.2
  380  34.2   28.2
  400  34.2   28.2
  420  34.3   28.2
  440  34.2   28.3
  460  35.3   29.3
  480  32.7   26.7
  500  35.8   29.8
  520  34.2   28.2
  540  34.3   28.2
  560  35.4   29.3
  580  32.8   26.7
  600  35.8   29.8
  620  34.2   28.2
  640  35.4   29.3
  660  34.2   28.2
  680  34.2   28.2
  700  34.3   28.3
  720  34.3   28.2
