# voicebook
Trains sound codebooks, and assigns their bit patterns so that a flipped radio bit usually selects a similar sound.
