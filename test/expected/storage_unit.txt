left_side: cut 1099.2 x 398.0 x 19.0
  strip on front: 1100.0 x 2.0
  strip on bottom: 398.0 x 0.4
  strip on top: 398.0 x 0.4
right_side: cut 1099.2 x 398.0 x 19.0
  strip on front: 1100.0 x 2.0
  strip on bottom: 398.0 x 0.4
  strip on top: 398.0 x 0.4
bottom: cut 1162.5 x 398.0 x 19.0
  strip on front: 1162.5 x 2.0
top: cut 1162.5 x 398.0 x 19.0
  strip on front: 1162.5 x 2.0
back: cut 1062.0 x 1162.5 x 8.0
door: cut 1093.0 x 1193.5 x 19.0
  strip on left: 1097.0 x 2.0
  strip on right: 1097.0 x 2.0
  strip on bottom: 1193.5 x 2.0
  strip on top: 1193.5 x 2.0
