
248049324 3119 7 2 2280
