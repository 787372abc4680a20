// Simulates water moving through an irrigation canal, for a training program in C.
