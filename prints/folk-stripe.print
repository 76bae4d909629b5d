// A border stripe, in a straight repeat.
repeat 8x6
ground #f7eed8

// A red band of diamonds
rectangle #1e3a4c at 2,3 size 3-1/2x7
rectangle #b8322f at 2,3 size 3x7
polygon #f7eed8 through 2,0 3.3,2 2,4 0.7,2
polygon #1f7a7a through 2,0.7 2.85,2 2,3.3 1.15,2
circle #eeb041 at 2,2 radius 3/8
star #eeb041 at 2,5 radius 7/8 points 8

// A zigzag, with a flower in each bend
line #1e3a4c width 1/2 through 4.7,0 7.3,3 4.7,6
line #eeb041 width 1/8 through 4.7,0 7.3,3 4.7,6
flower #1f7a7a at 5.1,3 radius 1.1 petals 6
circle #b8322f at 5.1,3 radius 1/4
flower #b8322f at 6.9,0 radius 1.1 petals 6
circle #eeb041 at 6.9,0 radius 1/4
