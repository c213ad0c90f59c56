Loudest whine: head, 39.4 dB at 476 rpm and 190 Hz

Sweep of input from 323 to 737 rpm
  pulses: 1003 measured, 47 repaired, 0 outside the recording
  revolutions: 250 kept, 12 left out with more than 1 repaired pulse, 0 left out with a stray pulse
  windows of 16 revolutions: 56 used, 0 skipped as the speed changes too fast

Resonances
   Hz    range  kind      seen in
   78    76-80  fixed     the background
  195  178-216  possible  head at 476 rpm

Order 9.37: range
  range is counter 16T : output 29T, order 384/41
  no whine: it never stands out from the background
  not measured between 476 and 526 rpm
  passes the 78 Hz resonance at 499 rpm, where it wasn't measured

Order 24.00: head
  head is input 24T : counter 41T, order 24
  whines at 323-476, 526-737 rpm
  loudest: 39.4 dB at 476 rpm and 190 Hz
  not measured between 476 and 526 rpm
  peaks on the 195 Hz possible resonance: 39.4 dB at 476 rpm and 190 Hz, a rise of at least 11 dB, and may be louder where it wasn't measured

Level of each order against speed, in dB. Brackets mean no whine, and - not measured.
  rpm     9.37  24.00
  320  (-19.4)   27.6
  340  (-22.0)   28.3
  360  (-19.5)   29.2
  380  (-19.2)   30.3
  400  (-21.2)   31.5
  420  (-21.7)   33.2
  440  (-20.9)   35.2
  460  (-19.5)   37.6
  480   (-0.9)   39.4
  500        -      -
  520   (-1.7)   38.4
  540  (-19.6)   36.5
  560  (-19.0)   33.9
  580  (-16.4)   31.7
  600  (-15.7)   29.7
  620  (-17.6)   28.0
  640  (-17.9)   26.6
  660  (-16.5)   25.4
  680  (-16.4)   24.3
  700  (-15.5)   23.2
  720  (-18.8)   22.2
  740  (-20.9)   21.6
