expect count([]) == [0, 0, 0]
expect count([:reflect, :scatter, :scatter]) == [2, 0, 1]
