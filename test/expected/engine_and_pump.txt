Loudest whine: head + pump x2 (too close to tell apart), 29.1 dB at 572 rpm and 229 Hz
Loudest other source: engine, 43.0 dB at 730 rpm and 36 Hz
Caution: head + pump x2 may not be gear whine. No window separates them. The loudest lasting whine of gears alone is range, 17.1 dB at 668 rpm and 104 Hz.

Sweep of input from 334 to 730 rpm
  pulses: 700 measured, 0 repaired, 0 outside the recording
  revolutions: 174 kept, 0 left out with more than 1 repaired pulse, 0 left out with a stray pulse
  windows of 16 revolutions: 40 used, 0 skipped as the speed changes too fast

No resonance was found.

Order 3.00: engine
  engine is 3 per turn of input, order 3
  whines at 334-730 rpm
  loudest: 43.0 dB at 730 rpm and 36 Hz

Order 6.00: engine x2
  engine x2 is 3 per turn of input, order 6
  whines at 334-730 rpm
  loudest: 35.1 dB at 553 rpm and 55 Hz

Order 9.37: range
  range is counter 16T : output 29T, order 384/41
  whines at 334-730 rpm
  loudest: 17.1 dB at 668 rpm and 104 Hz

Order 12.00: pump
  pump is 12 per turn of input, order 12
  whines at 334-730 rpm
  loudest: 32.6 dB at 480 rpm and 96 Hz

Order 24.00: head + pump x2 (too close to tell apart)
  head is input 24T : counter 41T, order 24
  pump x2 is 12 per turn of input, order 24
  whines at 334-730 rpm
  loudest: 29.1 dB at 572 rpm and 229 Hz

Level of each order against speed, in dB. Brackets mean no whine, and - not measured.
  rpm  9.37  24.00
  340  17.0   29.0
  360  17.0   29.0
  380  17.0   29.1
  400  17.0   29.0
  420  17.0   29.0
  440  16.9   29.0
  460  17.0   29.0
  480  17.0   29.0
  500  17.0   29.0
  520  17.0   29.1
  540  17.1   29.0
  560  17.0   29.0
  580  17.1   29.1
  600  17.0   29.0
  620  16.9   29.0
  640  16.9   29.0
  660  17.0   29.0
  680  17.0   29.0
  700  17.0   29.0
  720  17.1   29.0
