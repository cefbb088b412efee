
3308311585 12022 58 2 2500
