Week 1: 3746000 m3 above 1100 m
Week 2: 74000 m3 cut, 0 m3 filled
Breakline 3 was cut into 2 pieces
Breakline 1 has 5 points
Breakline 2 has 5 points
Breakline 4 has 2 points
Breakline 5 has 2 points
Breakline 6 has 5 points
Breakline 7 has 5 points
Refused: the breakline would cross breakline 2
Height 35 m east of the middle: 1177.500 m
Contour at 1180 m: 11 points
Contour at 1190 m: 9 points
Section eastward:
   0.0 m along, 1170.0 m high
  30.0 m along, 1170.0 m high
  36.0 m along, 1179.0 m high
  40.0 m along, 1185.0 m high
  46.7 m along, 1185.0 m high
  52.5 m along, 1185.0 m high
  60.0 m along, 1185.0 m high
  64.6 m along, 1191.9 m high
  70.0 m along, 1200.0 m high
  80.0 m along, 1200.0 m high
