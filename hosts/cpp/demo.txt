Week 1: 3746000 m3 above 1100 m
Week 2: 74000 m3 dug
Refused: the breakline would cross breakline 2
Height 35 m east of the middle: 1177.500 m
Contour at 1180 m: 9 points
Contour at 1190 m: 9 points
Section eastward:
   0.0 m along, 1170.0 m high
  30.0 m along, 1170.0 m high
  34.3 m along, 1176.4 m high
  40.0 m along, 1185.0 m high
  48.0 m along, 1185.0 m high
  60.0 m along, 1185.0 m high
  64.6 m along, 1191.9 m high
  70.0 m along, 1200.0 m high
  80.0 m along, 1200.0 m high
