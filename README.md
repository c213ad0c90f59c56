# ordertrack

Resamples vibration by shaft angle during a speed sweep, to tell gear whine from fixed resonances
and name the gears that are responsible.
