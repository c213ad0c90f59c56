Loudest whine: engine x3 + range (too close to tell apart), 31.2 dB at 468 rpm and 70 Hz
Loudest other source: engine, 37.0 dB at 502 rpm and 25 Hz
Caution: engine x3 + range may not be gear whine. Try --window 22.

Sweep of input from 334 to 730 rpm
  pulses: 700 measured, 0 repaired, 0 outside the recording
  revolutions: 174 kept, 0 left out with more than 1 repaired pulse, 0 left out with a stray pulse
  windows of 16 revolutions: 40 used, 0 skipped as the speed changes too fast

No resonance was found.

Order 3.00: engine
  engine is 3 per turn of input, order 3
  whines at 334-730 rpm
  loudest: 37.0 dB at 502 rpm and 25 Hz

Order 6.00: engine x2
  engine x2 is 3 per turn of input, order 6
  no whine: it never stands out from the background

Order 9.00-9.37: engine x3 + range (too close to tell apart)
  engine x3 is 3 per turn of input, order 9
  range is counter 16T : output 29T, order 384/41
  whines at 334-730 rpm
  loudest: 31.2 dB at 468 rpm and 70 Hz

Order 24.00: head
  head is input 24T : counter 41T, order 24
  no whine: it never stands out from the background

Level of each order against speed, in dB. Brackets mean no whine, and - not measured.
  rpm  9.00-9.37    24.00
  340       31.1  (-18.1)
  360       31.1  (-18.2)
  380       31.2  (-17.4)
  400       31.1  (-17.3)
  420       31.1  (-18.9)
  440       31.1  (-20.2)
  460       31.2  (-22.6)
  480       31.2  (-22.9)
  500       31.1  (-15.8)
  520       31.1  (-18.7)
  540       31.1  (-16.9)
  560       31.1  (-13.6)
  580       31.1  (-16.6)
  600       31.1  (-16.9)
  620       31.1  (-17.7)
  640       31.1  (-21.5)
  660       31.1  (-17.7)
  680       31.1  (-18.2)
  700       31.1  (-18.8)
  720       31.1  (-18.8)
