No listed mesh stands out from the background where it could be measured.
Loudest other source: pump x2, 32.4 dB at 609 rpm and 223 Hz

Sweep of input from 334 to 730 rpm
  pulses: 700 measured, 0 repaired, 0 outside the recording
  revolutions: 174 kept, 0 left out with more than 1 repaired pulse, 0 left out with a stray pulse
  windows of 16 revolutions: 40 used, 0 skipped as the speed changes too fast

Resonances
   Hz    range  kind      seen in
   52    51-53  possible  engine x2 at 523 rpm
  225  213-236  fixed     pump x3 at 407 rpm; pump x2 at 609 rpm

Order 3.00: engine
  engine is 3 per turn of input, order 3
  no whine: it never stands out from the background

Order 6.00: engine x2
  engine x2 is 3 per turn of input, order 6
  whines at 523-553 rpm
  loudest: 45.2 dB at 523 rpm and 52 Hz
  peaks on the 52 Hz possible resonance: 45.2 dB at 523 rpm and 52 Hz, a rise of at least 57 dB

Order 9.37: range
  range is counter 16T : output 29T, order 384/41
  no whine: it never stands out from the background
  passes the 52 Hz possible resonance at 336 rpm, with no clear peak of its own

Order 11.00: pump
  pump is 11 per turn of input, order 11
  whines at 334-513, 543-730 rpm
  loudest: 18.9 dB at 730 rpm and 134 Hz

Order 22.00: pump x2
  pump x2 is 11 per turn of input, order 22
  whines at 334-730 rpm
  loudest: 32.4 dB at 609 rpm and 223 Hz
  peaks on the 225 Hz resonance: 32.4 dB at 609 rpm and 223 Hz, a rise of at least 13 dB

Order 24.00: head
  head is input 24T : counter 41T, order 24
  no whine: it never stands out from the background
  passes the 225 Hz resonance at 561 rpm, with no clear peak of its own

Order 33.00: pump x3
  pump x3 is 11 per turn of input, order 33
  whines at 334-553 rpm
  loudest: 27.8 dB at 407 rpm and 224 Hz
  peaks on the 225 Hz resonance: 27.8 dB at 407 rpm and 224 Hz, a rise of at least 11 dB

Level of each order against speed, in dB. Brackets mean no whine, and - not measured.
  rpm     9.37    24.00
  340  (-22.2)  (-18.1)
  360  (-22.2)  (-18.2)
  380  (-21.8)  (-16.8)
  400  (-24.0)  (-16.8)
  420  (-22.5)  (-18.6)
  440  (-17.6)  (-20.3)
  460  (-21.0)  (-21.6)
  480  (-21.5)  (-20.6)
  500  (-20.1)  (-17.1)
  520   (15.2)   (-3.1)
  540    (7.0)  (-10.0)
  560  (-20.7)  (-13.8)
  580  (-17.0)  (-16.8)
  600  (-19.3)  (-19.0)
  620  (-20.7)  (-17.5)
  640  (-15.7)  (-21.4)
  660  (-17.3)  (-17.4)
  680  (-19.9)  (-16.8)
  700  (-22.8)  (-19.5)
  720  (-18.1)  (-17.9)
