Loudest whine: final, 29.0 dB at 558 rpm and 15 Hz
Caution: the speed changes too little to tell final from a fixed frequency.

Sweep of input from 506 to 614 rpm
  pulses: 747 measured, 0 repaired, 0 outside the recording
  revolutions: 186 kept, 0 left out with more than 1 repaired pulse, 0 left out with a stray pulse
  windows of 16 revolutions: 43 used, 0 skipped as the speed changes too fast

No resonance was found.

Order 1.60: final
  final is counter 16T : axle 67T, order 8/5
  whines at 506-614 rpm
  loudest: 29.0 dB at 558 rpm and 15 Hz

Order 24.00: head
  head is input 24T : counter 240T, order 24
  no whine: it never stands out from the background

Level of each order against speed, in dB. Brackets mean no whine, and - not measured.
  rpm  1.60    24.00
  500  28.4  (-19.8)
  520  28.7  (-17.7)
  540  28.9  (-17.5)
  560  29.0  (-16.8)
  580  28.9  (-17.1)
  600  28.7  (-19.9)
  620  28.4  (-19.4)
