
2377319308 7861 38 2 2338
