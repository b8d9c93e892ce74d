left_side: 19.0 x 1100.0 x 400.0
right_side: 19.0 x 1100.0 x 400.0
bottom: 1162.5 x 19.0 x 400.0
top: 1162.5 x 19.0 x 400.0
back: 1162.5 x 1062.0 x 8.0
door: 1197.5 x 1097.0 x 19.0
