# episodes
A full-screen console that groups each port's line errors into episodes, split by quiet gaps.
