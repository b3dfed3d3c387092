
3235066476 25350 44 2 6147
