import ./bench { Bench, all_whining }

test "a mesh that's ranked by a group's level is named with all of it, on any line" {
  rows = "a,in,7,mid,49\nb,mid,48,v,1000\nc,in,20,w,1000\nd,mid,8,x,1000\ne,in,30,y,1000\n"
    + "f,in,40,z,1000\ng,in,40,u,1000"
  bench = Bench { gear_rows: rows, source_rows: "pump,in,20.1,1" }
  var found = all_whining(bench, 3)
  found.findings[4].curve[0].background = 100.0
  expect ranked(bench.train(), found) == """
    e: 9.5 dB at 600 rpm and 70 Hz, harmonic 1
    d: 0.0 dB at 600 rpm and 70 Hz, harmonic 1, in shaft in + d (too close to tell apart)
    b: 0.0 dB at 600 rpm and 70 Hz, harmonic 1, in b + a (too close to tell apart)
    a: 0.0 dB at 600 rpm and 70 Hz, harmonic 1, in b + a (too close to tell apart)
    c: 0.0 dB at 600 rpm and 70 Hz, harmonic 1, in c + pump (too close to tell apart)
    f: no whine
    g: no whine

    """
}

test "a mesh with several harmonics in one group has one line, which gives the lowest" {
  bench = Bench { gear_rows: "fast,in,10,mid,1000\nslow,mid,20,out,1000", harmonics: 2 }
  expect ranked(bench.train(), all_whining(bench, 0)) == """
    slow: 9.5 dB at 600 rpm and 70 Hz, harmonic 1, in shaft out + shaft mid + slow + slow x2 (too close to tell apart)
    fast: 0.0 dB at 600 rpm and 70 Hz, harmonic 1

    """
}
