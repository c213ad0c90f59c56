Loudest whine: first, 0.0 dB at 1001 rpm and 384 Hz
Caution: first is too high for the sample rate above 1001 rpm.
Caution: first whines too briefly to tell from a knock. The loudest lasting whine is second, -19.0 dB at 1117 rpm and 198 Hz.

Sweep of input from 921 to 1117 rpm
  pulses: 405 measured, 3 repaired, 0 outside the recording
  revolutions: 100 kept, 1 left out with more than 1 repaired pulse, 0 left out with a stray pulse
  windows of 16 revolutions: 18 used, 0 skipped as the speed changes too fast

No resonance was found.

Order 10.66: second
  second is counter 19T : output 37T, order 437/41
  whines at 921-1001, 1046-1117 rpm
  loudest: -19.0 dB at 1117 rpm and 198 Hz
  not measured between 1001 and 1046 rpm

Order 23.00: first
  first is input 23T : counter 41T, order 23
  whines at 921-1001 rpm
  loudest: 0.0 dB at 1001 rpm and 384 Hz

Level of each order against speed, in dB. Brackets mean no whine, and - not measured.
   rpm  10.66  23.00
   900  -20.7   -0.7
   950  -20.4   -0.4
  1000  -20.1   -0.1
  1050  -19.5      -
  1100  -19.2      -
