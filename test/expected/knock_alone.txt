Loudest whine: head, 35.5 dB at 523 rpm and 200 Hz
Caution: head whines too briefly to tell from a knock.

Sweep of input from 334 to 730 rpm
  pulses: 700 measured, 0 repaired, 0 outside the recording
  revolutions: 174 kept, 0 left out with more than 1 repaired pulse, 0 left out with a stray pulse
  windows of 16 revolutions: 40 used, 0 skipped as the speed changes too fast

Resonances
   Hz    range  kind      seen in
  201  196-206  possible  head at 523 rpm

Order 9.54: range
  range is counter 17T : output 29T, order 391/41
  no whine: it never stands out from the background

Order 23.00: head
  head is input 23T : counter 41T, order 23
  whines at 523-543 rpm
  loudest: 35.5 dB at 523 rpm and 200 Hz
  peaks on the 201 Hz possible resonance: 35.5 dB at 523 rpm and 200 Hz, a rise of at least 47 dB

Level of each order against speed, in dB. Brackets mean no whine, and - not measured.
  rpm     9.54    23.00
  340  (-23.1)  (-23.5)
  360  (-23.6)  (-20.2)
  380  (-22.1)  (-17.4)
  400  (-23.0)  (-20.0)
  420  (-20.2)  (-20.1)
  440  (-20.2)  (-18.5)
  460  (-20.5)  (-18.1)
  480  (-25.1)  (-16.4)
  500  (-21.5)  (-18.5)
  520   (-3.6)     32.5
  540  (-11.4)     30.0
  560  (-19.7)  (-19.5)
  580  (-15.7)  (-21.7)
  600  (-20.1)  (-20.7)
  620  (-18.7)  (-21.5)
  640  (-16.2)  (-15.6)
  660  (-19.4)  (-17.4)
  680  (-17.2)  (-16.6)
  700  (-21.4)  (-16.5)
  720  (-19.1)  (-17.2)
