
674112443 2740 8 2 1955
