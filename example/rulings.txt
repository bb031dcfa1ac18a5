#5 at 10:12:55 is 2 x Tomato soup + Caesar salad
