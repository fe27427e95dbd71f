expect birds_through(8, 8) == 100 and birds_through(2, 8) == 25 and birds_through(2, 3) == 66

// A tower from a link may be solved only with every light on.
expect birds_through(0, 0) == 100
