Bó½±ze‘©]¸7‡ÖOYÇûÜ-éy¸¢NÚº=»}åÌ