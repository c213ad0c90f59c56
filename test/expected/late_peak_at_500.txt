Loudest whine: range, 31.0 dB at 626 rpm and 100 Hz
Caution: head is too high for the sample rate above 491 rpm.

Sweep of input from 334 to 730 rpm
  pulses: 700 measured, 0 repaired, 0 outside the recording
  revolutions: 174 kept, 0 left out with more than 1 repaired pulse, 0 left out with a stray pulse
  windows of 16 revolutions: 40 used, 0 skipped as the speed changes too fast

No resonance was found.

Order 9.54: range
  range is counter 17T : output 29T, order 391/41
  whines at 334-730 rpm
  loudest: 31.0 dB at 626 rpm and 100 Hz

Order 19.07: range x2
  range x2 is counter 17T : output 29T, order 782/41
  no whine: it never stands out from the background

Order 23.00: head
  head is input 23T : counter 41T, order 23
  whines at 334-491 rpm
  loudest: 23.3 dB at 491 rpm and 188 Hz

Order 46.00: head x2
  head x2 is input 23T : counter 41T, order 46
  not measured: the order is too high for the sample rate

Level of each order against speed, in dB. Brackets mean no whine, and - not measured.
  rpm  9.54    19.07  23.00  46.00
  340  31.0  (-19.4)   18.2      -
  360  30.9  (-17.6)   18.7      -
  380  31.0  (-20.8)   19.0      -
  400  31.0  (-15.7)   19.6      -
  420  31.0  (-16.9)   20.2      -
  440  31.0  (-17.4)   21.0      -
  460  31.0  (-21.7)   21.9      -
  480  31.0  (-14.8)   22.8      -
  500  31.0  (-16.0)   23.3      -
  520  31.0  (-17.8)      -      -
  540  31.0  (-19.0)      -      -
  560  30.9  (-17.3)      -      -
  580  31.0  (-20.8)      -      -
  600  31.0  (-16.3)      -      -
  620  31.0        -      -      -
  640  31.0        -      -      -
  660  31.0        -      -      -
  680  31.0        -      -      -
  700  31.0        -      -      -
  720  31.0        -      -      -
