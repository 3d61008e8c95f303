// Tracks a singer's pitch from blocks of audio, and says how far it is from the score's note.

pub module
