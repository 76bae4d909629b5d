// A large floral on navy, in a half-drop repeat.
repeat 12x12 drop 6
ground #17264a

// A winding vine, and its leaves
line #6fae8f width 0.16 through 6,0 7,1 7.4,2.4 7.2,4 6.4,5.6 5.2,7 4.6,8.6 4.7,10 5.2,11.1 6,12
leaf #2f8578 at 8.7,1.6 size 3x1.4 turn -30
leaf #a9d3a0 at 8.6,1.66 size 2x0.5 turn -30
leaf #2f8578 at 8.5,4.7 size 3x1.3 turn 25
leaf #a9d3a0 at 8.4,4.65 size 2x0.45 turn 25
leaf #2f8578 at 3.3,7.9 size 3x1.4 turn 30
leaf #a9d3a0 at 3.4,7.96 size 2x0.5 turn 30
leaf #6fae8f at 3.9,11.2 size 2.4x1 turn -25

// A coral dahlia
flower #fbf0d9 at 3.4,3.4 radius 3.1 petals 10 turn 18
flower #d8434e at 3.4,3.4 radius 2.75 petals 10
flower #f59a82 at 3.4,3.4 radius 1.9 petals 10 turn 18
circle #17264a at 3.4,3.4 radius 0.9
star #f3b63f at 3.4,3.4 radius 0.8 points 10

// A golden daisy
flower #f3b63f at 8.8,8.9 radius 2.7 petals 7
flower #fbf0d9 at 8.8,8.9 radius 1.8 petals 7
circle #8e2c5c at 8.8,8.9 radius 0.8
circle #f59a82 at 8.8,8.9 radius 0.35

// Forget-me-nots and berries
flower #84bfe0 at 1.5,10.2 radius 1.3 petals 5
circle #fbf0d9 at 1.5,10.2 radius 0.3
flower #84bfe0 at 11.2,5.9 radius 0.9 petals 5 turn 30
circle #f3b63f at 11.2,5.9 radius 0.22
circle #d8434e at 10.6,2.7 radius 0.4
circle #f59a82 at 11.4,2.1 radius 0.3
circle #d8434e at 11.5,3.2 radius 0.3
star #fbf0d9 at 0.9,7.3 radius 0.6 points 4
