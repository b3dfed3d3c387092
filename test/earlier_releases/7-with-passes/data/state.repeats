!~bjd·›€•À0ÈQA®o/”LÙÙm-íÃ¥r ³¦)Õ