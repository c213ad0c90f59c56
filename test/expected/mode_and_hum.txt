Loudest whine: head, 57.0 dB at 445 rpm and 178 Hz

Sweep of input from 334 to 730 rpm
  pulses: 700 measured, 0 repaired, 0 outside the recording
  revolutions: 174 kept, 0 left out with more than 1 repaired pulse, 0 left out with a stray pulse
  windows of 16 revolutions: 40 used, 0 skipped as the speed changes too fast

Resonances
   Hz    range  kind   seen in
  178  158-197  fixed  head at 445 rpm; range at 591 rpm
  194  190-197  fixed  the background

Order 18.15: range
  range is counter 31T : output 29T, order 744/41
  whines at 334-730 rpm
  loudest: 51.0 dB at 591 rpm and 179 Hz
  peaks on the 178 Hz resonance: 51.0 dB at 591 rpm and 179 Hz, a rise of at least 8 dB
  passes the 194 Hz resonance at 640 rpm, with no clear peak of its own

Order 24.00: head
  head is input 24T : counter 41T, order 24
  whines at 334-730 rpm
  loudest: 57.0 dB at 445 rpm and 178 Hz
  peaks on the 178 Hz resonance: 57.0 dB at 445 rpm and 178 Hz, a rise of at least 7 dB
  passes the 194 Hz resonance at 484 rpm, with no clear peak of its own

Level of each order against speed, in dB. Brackets mean no whine, and - not measured.
  rpm  18.15  24.00
  340   40.4   50.0
  360   40.9   51.5
  380   41.3   52.6
  400   42.0   54.3
  420   42.7   55.9
  440   43.4   56.8
  460   44.4   56.4
  480   45.3   54.9
  500   46.2   53.2
  520   47.5   51.1
  540   48.8   49.2
  560   50.0   47.6
  580   50.8   46.2
  600   50.8   44.7
  620   49.8   43.5
  640   48.5   42.5
  660   47.0   41.5
  680   45.4   40.6
  700   44.0   39.8
  720   42.5   38.9
