ct]ä©`öf[hûlÊÉá[q>™ñ¡¸ª{^ð„Zôh