# The Dinner Gong

A farmyard puzzle for the terminal, in which animals learn what your noises mean.
