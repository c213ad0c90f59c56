Sweep of input from 921 to 1117 rpm
  pulses: 405 measured, 3 repaired, 0 outside the recording
  revolutions: 100 kept, 1 left out with more than 1 repaired pulse, 0 left out with a stray pulse
  windows of 16 revolutions: 18 used, 0 skipped as the speed changes too fast

Order 10.66: second
  second is counter 19T : output 37T, order 437/41

Order 23.00: first
  first is input 23T : counter 41T, order 23

Level of each order against speed, in dB (- is not measured)
   rpm  10.66  23.00
   900  -20.0    0.0
   950  -20.0    0.0
  1000  -20.0    0.0
  1050  -20.0      -
  1100  -20.0      -
