
478894749 20373 39 2 5704
