Loudest whine: head, 37.0 dB at 601 rpm and 70 Hz

Sweep of input from 318 to 745 rpm
  pulses: 510 measured, 0 repaired, 0 outside the recording
  revolutions: 127 kept, 0 left out with more than 1 repaired pulse, 0 left out with a stray pulse
  windows of 8 revolutions: 60 used, 0 skipped as the speed changes too fast

No resonance was found.

Order 7.00: head
  head is input 7T : counter 19T, order 7
  whines at 318-743 rpm
  loudest: 37.0 dB at 601 rpm and 70 Hz

Order 14.00: head x2
  head x2 is input 7T : counter 19T, order 14
  whines at 318-743 rpm
  loudest: 31.0 dB at 416 rpm and 97 Hz

Level of each order against speed, in dB. Brackets mean no whine, and - not measured.
  rpm  7.00  14.00
  320  37.0   31.0
  340  34.4   28.4
  360  34.4   28.3
  380  34.4   28.4
  400  34.4   28.4
  420  34.4   28.4
  440  35.9   29.9
  460  34.4   28.4
  480  34.4   28.4
  500  35.4   29.4
  520  34.4   28.4
  540  33.0   27.0
  560  35.9   29.8
  580  35.9   29.9
  600  33.0   27.0
  620  35.5   29.4
  640  34.4   28.3
  660  34.4   28.4
  680  35.9   29.9
  700  34.4   28.4
  720  34.4   28.4
  740  32.2   26.2
