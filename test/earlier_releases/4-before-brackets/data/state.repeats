td5¥='©‹½‰ÃXÄ¡ê%âÈ}“­x®<¦ÁN²/68xŸ