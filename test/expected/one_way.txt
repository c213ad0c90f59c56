Loudest whine: head, 58.5 dB at 601 rpm and 70 Hz

Sweep of input from 309 to 731 rpm
  pulses: 340 measured, 0 repaired, 0 outside the recording
  revolutions: 84 kept, 0 left out with more than 1 repaired pulse, 0 left out with a stray pulse
  windows of 8 revolutions: 39 used, 0 skipped as the speed changes too fast

Resonances
  Hz  range  kind      seen in
  70  66-73  possible  head at 601 rpm

Order 7.00: head
  head is input 7T : counter 19T, order 7
  whines at 309-731 rpm
  loudest: 58.5 dB at 601 rpm and 70 Hz
  peaks on the 70 Hz possible resonance: 58.5 dB at 601 rpm and 70 Hz, a rise of at least 15 dB

Order 14.00: head x2
  head x2 is input 7T : counter 19T, order 14
  whines at 309-731 rpm
  loudest: 50.4 dB at 309 rpm and 72 Hz

Level of each order against speed, in dB. Brackets mean no whine, and - not measured.
  rpm  7.00  14.00
  300  39.7   50.4
  320  40.1   45.0
  340  40.5   40.7
  360  40.9   37.9
  380  41.3   35.7
  400  42.0   33.3
  420  42.8   31.3
  440  43.7   29.7
  460  44.6   28.4
  480  45.6   27.2
  500  47.2   25.9
  520  49.2   24.7
  540  50.8   24.0
  560  53.0   23.3
  580  56.2   22.4
  600  58.3   21.7
  620  56.4   20.7
  640  52.4   19.9
  660  49.9   19.2
  680  47.4   18.6
  700  45.4   17.8
  720  44.0   17.5
  740  43.1   17.2
