// Every kind of shape, each in its own color and unlike its mirror image. They cover each other and
// run off the repeat, and the drop isn't a half, so it would show if it ran the wrong way.
repeat 7-1/2x6 drop 4-1/4
ground ivory
rectangle navy at 2,3 size 2x5 turn 20
circle #ffd700 at 1/4,1/2 radius 1
ellipse #008080 at 5,1 size 4x1-1/2 turn 30
leaf #2e8b57 at 6,5-1/2 size 4x2 turn -20
star #ffffff at 2,4 radius 1-1/2 points 5 turn 17
flower #dc143c at 5-1/2,3 radius 1-3/4 petals 7 turn 12
flower #8e2c5c at -4,-4 radius 1 petals 3 turn -25
polygon #e07a5f through 6.5,2 9,3 6.5,4 8,1.5 8.2,4.5  // It crosses itself.
line #000000 width 1/2 through 3.5,1.5 4.5,3.5 3,6.5
