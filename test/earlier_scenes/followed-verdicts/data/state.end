
1496371689 18443 30 2 6236
