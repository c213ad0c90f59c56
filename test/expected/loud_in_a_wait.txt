Loudest whine: head, 35.7 dB at 525 rpm and 210 Hz
Caution: head may be a hum, as it's only so loud while the shaft waits at 525 rpm.

Sweep of input from 334 to 734 rpm
  pulses: 980 measured, 0 repaired, 0 outside the recording
  revolutions: 244 kept, 0 left out with more than 1 repaired pulse, 0 left out with a stray pulse
  windows of 16 revolutions: 58 used, 0 skipped as the speed changes too fast

Resonances
   Hz    range  kind      seen in
  210  209-212  possible  head at 525 rpm

Order 9.37: range
  range is counter 16T : output 29T, order 384/41
  whines at 334-734 rpm
  loudest: 26.5 dB at 407 rpm and 63 Hz

Order 24.00: head
  head is input 24T : counter 41T, order 24
  whines at 334-734 rpm
  loudest: 35.7 dB at 525 rpm and 210 Hz
  peaks on the 210 Hz possible resonance: 35.7 dB at 525 rpm and 210 Hz, a rise of at least 18 dB

Level of each order against speed, in dB. Brackets mean no whine, and - not measured.
  rpm  9.37  24.00
  340  26.4   17.0
  360  26.5   17.0
  380  26.5   17.1
  400  26.5   16.9
  420  26.5   17.0
  440  26.5   17.0
  460  26.4   17.0
  480  26.3   17.0
  500  26.2   17.0
  520  26.0   30.0
  540  25.8   17.0
  560  25.6   17.0
  580  25.3   17.0
  600  25.1   16.9
  620  24.7   16.9
  640  24.3   17.0
  660  23.8   17.0
  680  23.3   17.0
  700  22.6   17.0
  720  22.0   16.9
  740  21.5   16.9
