|0­8nà€fÓ¹ögWÇÓD¾DoÂJRßŒð¿´þbÁ&XW