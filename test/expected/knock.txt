Loudest whine: head, 35.5 dB at 523 rpm and 200 Hz
Caution: head whines too briefly to tell from a knock. The loudest lasting whine is range, 17.1 dB at 635 rpm and 101 Hz.

Sweep of input from 334 to 730 rpm
  pulses: 700 measured, 0 repaired, 0 outside the recording
  revolutions: 174 kept, 0 left out with more than 1 repaired pulse, 0 left out with a stray pulse
  windows of 16 revolutions: 40 used, 0 skipped as the speed changes too fast

Resonances
   Hz    range  kind      seen in
  201  196-206  possible  head at 523 rpm

Order 9.54: range
  range is counter 17T : output 29T, order 391/41
  whines at 334-730 rpm
  loudest: 17.1 dB at 635 rpm and 101 Hz

Order 23.00: head
  head is input 23T : counter 41T, order 23
  whines at 523-543 rpm
  loudest: 35.5 dB at 523 rpm and 200 Hz
  peaks on the 201 Hz possible resonance: 35.5 dB at 523 rpm and 200 Hz, a rise of at least 48 dB

Level of each order against speed, in dB. Brackets mean no whine, and - not measured.
  rpm  9.54    23.00
  340  17.0  (-23.7)
  360  17.0  (-23.9)
  380  17.0  (-20.4)
  400  17.0  (-19.8)
  420  17.0  (-19.4)
  440  17.1  (-18.0)
  460  17.0  (-18.8)
  480  17.0  (-16.3)
  500  17.0  (-17.7)
  520  16.7     32.5
  540  17.0     30.0
  560  17.0  (-19.5)
  580  17.1  (-20.7)
  600  17.0  (-20.2)
  620  17.0  (-18.9)
  640  17.1  (-16.0)
  660  17.0  (-18.3)
  680  17.0  (-16.0)
  700  17.0  (-16.3)
  720  16.9  (-15.5)
