Loudest whine: head, 37.0 dB at 445 rpm and 178 Hz

Sweep of input from 334 to 730 rpm
  pulses: 700 measured, 0 repaired, 0 outside the recording
  revolutions: 174 kept, 0 left out with more than 1 repaired pulse, 0 left out with a stray pulse
  windows of 16 revolutions: 40 used, 0 skipped as the speed changes too fast

Resonances
   Hz    range  kind      seen in
  212  157-257  possible  head at 445 rpm; range at 600 rpm

Order 19.90: range
  range is counter 34T : output 29T, order 816/41
  whines at 334-730 rpm
  loudest: 33.9 dB at 600 rpm and 199 Hz
  peaks on the 212 Hz possible resonance: 33.9 dB at 600 rpm and 199 Hz, a rise of at least 12 dB

Order 24.00: head
  head is input 24T : counter 41T, order 24
  whines at 334-730 rpm
  loudest: 37.0 dB at 445 rpm and 178 Hz
  peaks on the 212 Hz possible resonance: 37.0 dB at 445 rpm and 178 Hz, a rise of at least 12 dB

Level of each order against speed, in dB. Brackets mean no whine, and - not measured.
  rpm  19.90  24.00
  340   21.3   24.8
  360   21.4   24.9
  380   21.6   25.0
  400   28.9   32.3
  420   33.6   36.9
  440   33.7   37.0
  460   33.8   37.0
  480   33.8   37.0
  500   33.8   37.0
  520   33.9   37.0
  540   33.9   36.9
  560   33.9   36.9
  580   33.9   36.8
  600   33.9   36.8
  620   33.9   36.7
  640   32.5   35.3
  660   24.2   27.0
  680   21.8   24.4
  700   21.7   24.3
  720   21.6   24.2
