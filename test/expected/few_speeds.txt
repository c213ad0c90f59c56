Loudest whine: head, 29.0 dB at 622 rpm and 249 Hz
Caution: too few speeds were seen to tell whine from a fixed frequency.

Sweep of input from 603 to 632 rpm
  pulses: 412 measured, 0 repaired, 0 outside the recording
  revolutions: 102 kept, 0 left out with more than 1 repaired pulse, 0 left out with a stray pulse
  windows of 16 revolutions: 22 used, 0 skipped as the speed changes too fast

No resonance was found.

Order 0.00-1.00: shaft reel + shaft drum + winch + worm + shaft output + shaft counter + shaft input (too close to tell apart)
  shaft reel is once per turn, order 192/148625
  shaft drum is once per turn, order 32/5945
  winch is drum 12T : reel 50T, order 384/5945
  worm is output 1T : drum 60T, order 384/1189
  shaft output is once per turn, order 384/1189
  shaft counter is once per turn, order 24/41
  shaft input is once per turn, order 1
  not measured: the order is too low for this --window

Order 9.37: range
  range is counter 16T : output 29T, order 384/41
  no whine: it never stands out from the background

Order 24.00: head
  head is input 24T : counter 41T, order 24
  whines at 604-632 rpm
  loudest: 29.0 dB at 622 rpm and 249 Hz

Level of each order against speed, in dB. Brackets mean no whine, and - not measured.
  rpm  0.00-1.00     9.37  24.00
  600          -  (-17.1)   28.6
  620          -  (-17.1)   28.9
  640          -  (-19.7)   28.6
