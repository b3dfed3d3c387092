
2792232536 13651 24 2 5835
