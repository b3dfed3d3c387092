
439419266 27006 47 2 6235
