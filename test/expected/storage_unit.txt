left_side: cut 1099.2 x 398.0 x 19.0
  strip on front: 1100.0 x 2.0
  strip on bottom: 398.0 x 0.4
  strip on top: 398.0 x 0.4
right_side: cut 1099.2 x 398.0 x 19.0
  strip on front: 1100.0 x 2.0
  strip on bottom: 398.0 x 0.4
  strip on top: 398.0 x 0.4
bottom: cut 1162.5 x 398.0 x 19.0
  strip on front: 1162.5 x 2.0
top: cut 1162.5 x 398.0 x 19.0
  strip on front: 1162.5 x 2.0
back: cut 1062.0 x 1162.5 x 8.0
divider: cut 1062.0 x 390.0 x 19.0
  strip on front: 1062.0 x 2.0
lower_shelf 1: cut 571.8 x 380.0 x 19.0
  strip on front: 571.8 x 2.0
lower_shelf 2: cut 571.7 x 380.0 x 19.0
  strip on front: 571.7 x 2.0
upper_shelf 1: cut 571.8 x 380.0 x 19.0
  strip on front: 571.8 x 2.0
upper_shelf 2: cut 571.7 x 380.0 x 19.0
  strip on front: 571.7 x 2.0
door 1: cut 1093.0 x 593.3 x 19.0
  strip on left: 1097.0 x 2.0
  strip on right: 1097.0 x 2.0
  strip on bottom: 593.3 x 2.0
  strip on top: 593.3 x 2.0
door 2: cut 1093.0 x 593.2 x 19.0
  strip on left: 1097.0 x 2.0
  strip on right: 1097.0 x 2.0
  strip on bottom: 593.2 x 2.0
  strip on top: 593.2 x 2.0
