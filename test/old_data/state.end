
735398715 5816 25 2 2336
