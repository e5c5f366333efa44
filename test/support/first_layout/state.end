
4229885127 2531 8 2 1897
