…`¨יwQ(Er}טGיץ¿^ׁ
\M{[+,›<Wק?מ5ם