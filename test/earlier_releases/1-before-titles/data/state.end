
3009373606 20289 39 2 5704
