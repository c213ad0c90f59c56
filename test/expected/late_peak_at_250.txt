Loudest whine: range, 31.0 dB at 533 rpm and 85 Hz
Caution: range is too high for the sample rate above 591 rpm.
Caution: head is too high for the sample rate at every speed.

Sweep of input from 334 to 730 rpm
  pulses: 700 measured, 0 repaired, 0 outside the recording
  revolutions: 174 kept, 0 left out with more than 1 repaired pulse, 0 left out with a stray pulse
  windows of 16 revolutions: 40 used, 0 skipped as the speed changes too fast

No resonance was found.

Order 9.54: range
  range is counter 17T : output 29T, order 391/41
  whines at 334-591 rpm
  loudest: 31.0 dB at 533 rpm and 85 Hz

Order 23.00: head
  head is input 23T : counter 41T, order 23
  not measured: the order is too high for the sample rate

Level of each order against speed, in dB. Brackets mean no whine, and - not measured.
  rpm  9.54  23.00
  340  31.0      -
  360  31.0      -
  380  31.0      -
  400  31.0      -
  420  31.0      -
  440  31.0      -
  460  31.0      -
  480  31.0      -
  500  31.0      -
  520  31.0      -
  540  31.0      -
  560  31.0      -
  580  31.0      -
  600  31.0      -
  620     -      -
  640     -      -
  660     -      -
  680     -      -
  700     -      -
  720     -      -
