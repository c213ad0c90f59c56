Loudest whine: range, 31.0 dB at 445 rpm and 71 Hz
Caution: only 54% of the recording was measured, so a louder whine may have been missed.

Sweep of input from 334 to 523 rpm
  pulses: 315 measured, 0 repaired, 0 outside the recording
  revolutions: 78 kept, 0 left out with more than 1 repaired pulse, 0 left out with a stray pulse
  windows of 16 revolutions: 16 used, 0 skipped as the speed changes too fast

No resonance was found.

Order 9.54: range
  range is counter 17T : output 29T, order 391/41
  whines at 334-523 rpm
  loudest: 31.0 dB at 445 rpm and 71 Hz

Order 23.00: head
  head is input 23T : counter 41T, order 23
  whines at 334-523 rpm
  loudest: 25.3 dB at 523 rpm and 200 Hz

Level of each order against speed, in dB. Brackets mean no whine, and - not measured.
  rpm  9.54  23.00
  340  31.0   18.1
  360  31.0   18.6
  380  31.0   19.0
  400  31.0   19.6
  420  31.0   20.3
  440  31.0   21.0
  460  31.0   21.9
  480  31.0   22.6
  500  31.0   23.6
  520  31.0   25.0
