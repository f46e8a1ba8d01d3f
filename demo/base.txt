The very very quick brown fox jumps over teh lazy dog.
