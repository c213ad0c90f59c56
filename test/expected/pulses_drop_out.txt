Loudest whine: head, 38.4 dB at 627 rpm and 240 Hz
Caution: only 86% of the recording was measured, so a louder whine may have been missed.

Sweep of input from 334 to 730 rpm
  pulses: 619 measured, 80 repaired, 0 outside the recording
  revolutions: 154 kept, 20 left out with more than 1 repaired pulse, 0 left out with a stray pulse
  windows of 16 revolutions: 32 used, 0 skipped as the speed changes too fast

Resonances
   Hz    range  kind      seen in
  240  230-250  possible  head at 627 rpm

Order 9.54: range
  range is counter 17T : output 29T, order 391/41
  whines at 334-432, 534-730 rpm
  loudest: 31.0 dB at 635 rpm and 101 Hz
  not measured between 432 and 534 rpm

Order 23.00: head
  head is input 23T : counter 41T, order 23
  whines at 334-432, 534-730 rpm
  loudest: 38.4 dB at 627 rpm and 240 Hz
  not measured between 432 and 534 rpm
  peaks on the 240 Hz possible resonance: 38.4 dB at 627 rpm and 240 Hz, a rise of at least 14 dB

Level of each order against speed, in dB. Brackets mean no whine, and - not measured.
  rpm  9.54  23.00
  340  31.0   18.1
  360  31.0   18.6
  380  31.0   19.0
  400  31.0   19.6
  420  31.0   20.3
  440  31.0   20.7
  460     -      -
  480     -      -
  500     -      -
  520     -      -
  540  31.0   26.6
  560  31.0   28.6
  580  31.0   31.0
  600  31.0   35.2
  620  31.0   38.2
  640  31.0   36.9
  660  31.0   32.9
  680  31.0   29.3
  700  31.0   26.8
  720  31.0   24.7
  740  31.0   23.7
