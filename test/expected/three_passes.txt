Loudest whine: head, 37.0 dB at 491 rpm and 57 Hz

Sweep of input from 315 to 712 rpm
  pulses: 578 measured, 0 repaired, 0 outside the recording
  revolutions: 144 kept, 0 left out with more than 1 repaired pulse, 0 left out with a stray pulse
  windows of 8 revolutions: 69 used, 0 skipped as the speed changes too fast

No resonance was found.

Order 7.00: head
  head is input 7T : counter 19T, order 7
  whines at 315-712 rpm
  loudest: 37.0 dB at 491 rpm and 57 Hz

Order 14.00: head x2
  head x2 is input 7T : counter 19T, order 14
  whines at 315-712 rpm
  loudest: 31.0 dB at 599 rpm and 140 Hz

Level of each order against speed, in dB. Brackets mean no whine, and - not measured.
  rpm  7.00  14.00
  320  25.4   19.4
  340  28.9   23.0
  360  33.0   27.0
  380  33.0   27.0
  400  33.0   26.9
  420  34.6   28.6
  440  33.0   27.0
  460  33.0   26.9
  480  33.0   26.9
  500  34.5   28.4
  520  33.0   26.9
  540  31.8   25.8
  560  31.8   25.8
  580  32.1   26.0
  600  34.4   28.4
  620  33.4   27.4
  640  33.0   26.9
  660  33.0   26.9
  680  34.4   28.4
  700  31.8   25.8
  720  30.6   24.6
