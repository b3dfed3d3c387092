
2879256732 21316 41 2 5704
