left_side: cut 1099.2 x 398.0 x 19.0
  strip on front: 1100.0 x 2.0
  strip on bottom: 398.0 x 0.4
  strip on top: 398.0 x 0.4
  hole in right: 8.0 x 12.0 at 19.0, 9.5, 37.0
  hole in right: 8.0 x 12.0 at 19.0, 9.5, 197.0
  hole in right: 8.0 x 12.0 at 19.0, 9.5, 389.0
  hole in right: 8.0 x 12.0 at 19.0, 1090.5, 37.0
  hole in right: 8.0 x 12.0 at 19.0, 1090.5, 197.0
  hole in right: 8.0 x 12.0 at 19.0, 1090.5, 389.0
  hole in right: 8.0 x 12.0 at 19.0, 57.0, 392.0
  hole in right: 8.0 x 12.0 at 19.0, 281.0, 392.0
  hole in right: 8.0 x 12.0 at 19.0, 537.0, 392.0
  hole in right: 8.0 x 12.0 at 19.0, 793.0, 392.0
  hole in right: 8.0 x 12.0 at 19.0, 1049.0, 392.0
  hole in right: 8.0 x 12.0 at 19.0, 369.9, 37.0
  hole in right: 8.0 x 12.0 at 19.0, 369.9, 197.0
  hole in right: 8.0 x 12.0 at 19.0, 369.9, 357.0
  hole in right: 8.0 x 12.0 at 19.0, 730.2, 37.0
  hole in right: 8.0 x 12.0 at 19.0, 730.2, 197.0
  hole in right: 8.0 x 12.0 at 19.0, 730.2, 357.0
  hole in right: 5.0 x 8.0 at 19.0, 89.0, 37.0
  hole in right: 5.0 x 8.0 at 19.0, 121.0, 37.0
  hole in right: 5.0 x 8.0 at 19.0, 537.0, 37.0
  hole in right: 5.0 x 8.0 at 19.0, 569.0, 37.0
  hole in right: 5.0 x 8.0 at 19.0, 985.0, 37.0
  hole in right: 5.0 x 8.0 at 19.0, 1017.0, 37.0
right_side: cut 1099.2 x 398.0 x 19.0
  strip on front: 1100.0 x 2.0
  strip on bottom: 398.0 x 0.4
  strip on top: 398.0 x 0.4
  hole in left: 8.0 x 12.0 at 0.0, 9.5, 37.0
  hole in left: 8.0 x 12.0 at 0.0, 9.5, 197.0
  hole in left: 8.0 x 12.0 at 0.0, 9.5, 389.0
  hole in left: 8.0 x 12.0 at 0.0, 1090.5, 37.0
  hole in left: 8.0 x 12.0 at 0.0, 1090.5, 197.0
  hole in left: 8.0 x 12.0 at 0.0, 1090.5, 389.0
  hole in left: 8.0 x 12.0 at 0.0, 57.0, 392.0
  hole in left: 8.0 x 12.0 at 0.0, 281.0, 392.0
  hole in left: 8.0 x 12.0 at 0.0, 537.0, 392.0
  hole in left: 8.0 x 12.0 at 0.0, 793.0, 392.0
  hole in left: 8.0 x 12.0 at 0.0, 1049.0, 392.0
  hole in left: 8.0 x 12.0 at 0.0, 369.9, 37.0
  hole in left: 8.0 x 12.0 at 0.0, 369.9, 197.0
  hole in left: 8.0 x 12.0 at 0.0, 369.9, 357.0
  hole in left: 8.0 x 12.0 at 0.0, 730.2, 37.0
  hole in left: 8.0 x 12.0 at 0.0, 730.2, 197.0
  hole in left: 8.0 x 12.0 at 0.0, 730.2, 357.0
bottom: cut 1162.5 x 398.0 x 19.0
  strip on front: 1162.5 x 2.0
  hole in left: 8.0 x 20.0 at 0.0, 9.5, 37.0
  hole in left: 8.0 x 20.0 at 0.0, 9.5, 197.0
  hole in left: 8.0 x 20.0 at 0.0, 9.5, 389.0
  hole in right: 8.0 x 20.0 at 1162.5, 9.5, 37.0
  hole in right: 8.0 x 20.0 at 1162.5, 9.5, 197.0
  hole in right: 8.0 x 20.0 at 1162.5, 9.5, 389.0
  hole in top: 8.0 x 12.0 at 581.3, 19.0, 37.0
  hole in top: 8.0 x 12.0 at 581.3, 19.0, 197.0
  hole in top: 8.0 x 12.0 at 581.3, 19.0, 357.0
top: cut 1162.5 x 398.0 x 19.0
  strip on front: 1162.5 x 2.0
  hole in left: 8.0 x 20.0 at 0.0, 9.5, 37.0
  hole in left: 8.0 x 20.0 at 0.0, 9.5, 197.0
  hole in left: 8.0 x 20.0 at 0.0, 9.5, 389.0
  hole in right: 8.0 x 20.0 at 1162.5, 9.5, 37.0
  hole in right: 8.0 x 20.0 at 1162.5, 9.5, 197.0
  hole in right: 8.0 x 20.0 at 1162.5, 9.5, 389.0
  hole in bottom: 8.0 x 12.0 at 581.3, 0.0, 37.0
  hole in bottom: 8.0 x 12.0 at 581.3, 0.0, 197.0
  hole in bottom: 8.0 x 12.0 at 581.3, 0.0, 357.0
back: cut 1062.0 x 1162.5 x 16.0
  hole in left: 8.0 x 20.0 at 0.0, 38.0, 8.0
  hole in left: 8.0 x 20.0 at 0.0, 262.0, 8.0
  hole in left: 8.0 x 20.0 at 0.0, 518.0, 8.0
  hole in left: 8.0 x 20.0 at 0.0, 774.0, 8.0
  hole in left: 8.0 x 20.0 at 0.0, 1030.0, 8.0
  hole in right: 8.0 x 20.0 at 1162.5, 38.0, 8.0
  hole in right: 8.0 x 20.0 at 1162.5, 262.0, 8.0
  hole in right: 8.0 x 20.0 at 1162.5, 518.0, 8.0
  hole in right: 8.0 x 20.0 at 1162.5, 774.0, 8.0
  hole in right: 8.0 x 20.0 at 1162.5, 1030.0, 8.0
divider: cut 1062.0 x 382.0 x 19.0
  strip on front: 1062.0 x 2.0
  hole in bottom: 8.0 x 20.0 at 9.5, 0.0, 37.0
  hole in bottom: 8.0 x 20.0 at 9.5, 0.0, 197.0
  hole in bottom: 8.0 x 20.0 at 9.5, 0.0, 357.0
  hole in top: 8.0 x 20.0 at 9.5, 1062.0, 37.0
  hole in top: 8.0 x 20.0 at 9.5, 1062.0, 197.0
  hole in top: 8.0 x 20.0 at 9.5, 1062.0, 357.0
  hole in right: 8.0 x 12.0 at 19.0, 350.9, 37.0
  hole in right: 8.0 x 12.0 at 19.0, 350.9, 197.0
  hole in right: 8.0 x 12.0 at 19.0, 350.9, 357.0
  hole in left: 8.0 x 12.0 at 0.0, 350.9, 69.0
  hole in left: 8.0 x 12.0 at 0.0, 350.9, 325.0
  hole in right: 8.0 x 12.0 at 19.0, 711.2, 37.0
  hole in right: 8.0 x 12.0 at 19.0, 711.2, 197.0
  hole in right: 8.0 x 12.0 at 19.0, 711.2, 357.0
  hole in left: 8.0 x 12.0 at 0.0, 711.2, 69.0
  hole in left: 8.0 x 12.0 at 0.0, 711.2, 325.0
  hole in right: 5.0 x 8.0 at 19.0, 70.0, 37.0
  hole in right: 5.0 x 8.0 at 19.0, 102.0, 37.0
  hole in right: 5.0 x 8.0 at 19.0, 518.0, 37.0
  hole in right: 5.0 x 8.0 at 19.0, 550.0, 37.0
  hole in right: 5.0 x 8.0 at 19.0, 966.0, 37.0
  hole in right: 5.0 x 8.0 at 19.0, 998.0, 37.0
lower_shelf 1: cut 571.8 x 372.0 x 19.0
  strip on front: 571.8 x 2.0
  hole in left: 8.0 x 20.0 at 0.0, 9.5, 27.0
  hole in left: 8.0 x 20.0 at 0.0, 9.5, 187.0
  hole in left: 8.0 x 20.0 at 0.0, 9.5, 347.0
  hole in right: 8.0 x 20.0 at 571.8, 9.5, 59.0
  hole in right: 8.0 x 20.0 at 571.8, 9.5, 315.0
lower_shelf 2: cut 571.7 x 372.0 x 19.0
  strip on front: 571.7 x 2.0
  hole in right: 8.0 x 20.0 at 571.7, 9.5, 27.0
  hole in right: 8.0 x 20.0 at 571.7, 9.5, 187.0
  hole in right: 8.0 x 20.0 at 571.7, 9.5, 347.0
  hole in left: 8.0 x 20.0 at 0.0, 9.5, 27.0
  hole in left: 8.0 x 20.0 at 0.0, 9.5, 187.0
  hole in left: 8.0 x 20.0 at 0.0, 9.5, 347.0
upper_shelf 1: cut 571.8 x 372.0 x 19.0
  strip on front: 571.8 x 2.0
  hole in left: 8.0 x 20.0 at 0.0, 9.5, 27.0
  hole in left: 8.0 x 20.0 at 0.0, 9.5, 187.0
  hole in left: 8.0 x 20.0 at 0.0, 9.5, 347.0
  hole in right: 8.0 x 20.0 at 571.8, 9.5, 59.0
  hole in right: 8.0 x 20.0 at 571.8, 9.5, 315.0
upper_shelf 2: cut 571.7 x 372.0 x 19.0
  strip on front: 571.7 x 2.0
  hole in right: 8.0 x 20.0 at 571.7, 9.5, 27.0
  hole in right: 8.0 x 20.0 at 571.7, 9.5, 187.0
  hole in right: 8.0 x 20.0 at 571.7, 9.5, 347.0
  hole in left: 8.0 x 20.0 at 0.0, 9.5, 27.0
  hole in left: 8.0 x 20.0 at 0.0, 9.5, 187.0
  hole in left: 8.0 x 20.0 at 0.0, 9.5, 347.0
door 1: cut 1093.0 x 593.3 x 19.0
  strip on left: 1097.0 x 2.0
  strip on right: 1097.0 x 2.0
  strip on bottom: 593.3 x 2.0
  strip on top: 593.3 x 2.0
  hole in back: 35.0 x 13.0 at 22.5, 103.5, 19.0
  hole in back: 35.0 x 13.0 at 22.5, 551.5, 19.0
  hole in back: 35.0 x 13.0 at 22.5, 999.5, 19.0
  hinged at left on left_side: 3 hinges, overlay 17.5
door 2: cut 1093.0 x 593.2 x 19.0
  strip on left: 1097.0 x 2.0
  strip on right: 1097.0 x 2.0
  strip on bottom: 593.2 x 2.0
  strip on top: 593.2 x 2.0
  hole in back: 35.0 x 13.0 at 22.5, 103.5, 19.0
  hole in back: 35.0 x 13.0 at 22.5, 551.5, 19.0
  hole in back: 35.0 x 13.0 at 22.5, 999.5, 19.0
  hinged at left on divider: 3 hinges, overlay 8.0
