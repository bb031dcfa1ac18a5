# Thursday
Tomato soup = soup
Caesar salad = salad, caesar
Fish and chips
Crème brûlée
