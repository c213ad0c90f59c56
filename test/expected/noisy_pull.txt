Loudest whine: head, 29.0 dB at 628 rpm and 251 Hz

Sweep of input from 330 to 697 rpm
  pulses: 1504 measured, 0 repaired, 0 outside the recording
  revolutions: 375 kept, 0 left out with more than 1 repaired pulse, 0 left out with a stray pulse
  windows of 16 revolutions: 90 used, 0 skipped as the speed changes too fast

No resonance was found.

Order 9.37: range
  range is counter 16T : output 29T, order 384/41
  whines at 330-560 rpm
  loudest: 26.6 dB at 392 rpm and 61 Hz

Order 24.00: head
  head is input 24T : counter 41T, order 24
  whines at 453-560 rpm
  loudest: 29.0 dB at 628 rpm and 251 Hz, on a pass by itself

Level of each order against speed, in dB. Brackets mean no whine, and - not measured.
  rpm    9.37    24.00
  340    26.4  (-21.7)
  360    26.5  (-17.9)
  380    26.5  (-21.9)
  400    26.5  (-22.5)
  420    26.5  (-13.8)
  440    26.5   (-8.8)
  460    26.4     -1.2
  480    26.3      5.5
  500    26.2     11.2
  520    26.0     15.9
  540    25.8     20.5
  560  (28.7)   (26.7)
  580  (31.3)   (30.8)
  600  (31.9)   (32.2)
  620  (31.1)   (32.8)
  640  (31.9)   (33.5)
  660  (30.8)   (32.1)
  680  (30.9)   (32.8)
  700  (32.2)   (34.9)
