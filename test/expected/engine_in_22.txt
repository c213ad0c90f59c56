Loudest whine: range, 17.1 dB at 567 rpm and 89 Hz
Loudest other source: engine, 37.0 dB at 504 rpm and 25 Hz

Sweep of input from 345 to 724 rpm
  pulses: 700 measured, 0 repaired, 0 outside the recording
  revolutions: 174 kept, 0 left out with more than 1 repaired pulse, 0 left out with a stray pulse
  windows of 22 revolutions: 31 used, 0 skipped as the speed changes too fast

No resonance was found.

Order 3.00: engine
  engine is 3 per turn of input, order 3
  whines at 345-724 rpm
  loudest: 37.0 dB at 504 rpm and 25 Hz

Order 6.00: engine x2
  engine x2 is 3 per turn of input, order 6
  no whine: it never stands out from the background

Order 9.00: engine x3
  engine x3 is 3 per turn of input, order 9
  whines at 345-724 rpm
  loudest: 31.0 dB at 382 rpm and 57 Hz

Order 9.37: range
  range is counter 16T : output 29T, order 384/41
  whines at 345-724 rpm
  loudest: 17.1 dB at 567 rpm and 89 Hz

Order 24.00: head
  head is input 24T : counter 41T, order 24
  no whine: it never stands out from the background

Level of each order against speed, in dB. Brackets mean no whine, and - not measured.
  rpm  9.37    24.00
  340  17.0  (-19.4)
  360  17.0  (-19.5)
  380  16.9  (-18.1)
  400  17.0  (-19.4)
  420  17.0  (-19.3)
  440  17.0  (-21.6)
  460  17.0  (-24.1)
  480  16.9  (-24.1)
  500  17.0  (-17.8)
  520  17.0  (-19.5)
  540  17.1  (-17.7)
  560  17.0  (-14.3)
  580  17.1  (-19.2)
  600  17.1  (-20.0)
  620  17.0  (-20.2)
  640  16.9  (-23.7)
  660  17.0  (-20.2)
  680  17.0  (-20.3)
  700  17.0  (-20.1)
  720  17.0  (-19.1)
