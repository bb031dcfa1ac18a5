# Thursday
Tomato soup
Caesar salad
Fish and chips
Crème brûlée
