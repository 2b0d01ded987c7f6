.floating select { flex: 1 1 auto; width: auto }
