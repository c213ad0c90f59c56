Loudest whine: head, 38.4 dB at 626 rpm and 240 Hz

Sweep of input from 334 to 700 rpm
  pulses: 632 measured, 0 repaired, 0 outside the recording
  revolutions: 157 kept, 0 left out with more than 1 repaired pulse, 0 left out with a stray pulse
  windows of 16 revolutions: 36 used, 0 skipped as the speed changes too fast

Resonances
   Hz    range  kind      seen in
  240  230-250  possible  head at 626 rpm

Order 9.54: range
  range is counter 17T : output 29T, order 391/41
  whines at 334-700 rpm
  loudest: 31.0 dB at 635 rpm and 101 Hz

Order 23.00: head
  head is input 23T : counter 41T, order 23
  whines at 334-700 rpm
  loudest: 38.4 dB at 626 rpm and 240 Hz
  peaks on the 240 Hz possible resonance: 38.4 dB at 626 rpm and 240 Hz, a rise of at least 11 dB

Level of each order against speed, in dB. Brackets mean no whine, and - not measured.
  rpm  9.54  23.00
  340  31.0   18.1
  360  31.0   18.6
  380  31.0   19.0
  400  31.0   19.6
  420  31.0   20.3
  440  31.0   21.0
  460  31.0   21.9
  480  31.0   22.6
  500  31.0   23.6
  520  31.0   25.0
  540  31.0   26.6
  560  31.0   28.5
  580  31.0   31.0
  600  31.0   35.0
  620  31.0   38.2
  640  31.0   37.0
  660  31.0   33.0
  680  31.0   29.4
  700  31.0   27.3
