
216000229 22885 41 2 5835
