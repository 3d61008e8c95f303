// Tracks a singer's pitch from blocks of audio, and says how far it is from the score's note.

pub module

import ./cents
import ./level
import ./listener
import ./section
import ./tracker
import ./verdict

// A singer and their microphone.
pub type Settings = tracker.Settings
pub type SampleRate = tracker.SampleRate
pub type Hz = tracker.Hz
pub type Level = level.Level
pub type BadSettings = tracker.BadSettings

// A report on each block.
pub type Tracker = tracker.Tracker
pub type Report = tracker.Report
pub type Pitch = tracker.Pitch
pub type BadBlock = tracker.BadBlock

// A verdict on each note.
pub type Listener = listener.Listener
pub type Tolerance = verdict.Tolerance
pub type Verdict = verdict.Verdict
pub type Intonation = verdict.Intonation
pub type Cents = cents.Cents
pub type BadCall = listener.BadCall

// A section's verdicts, side by side.
pub type Section = section.Section
pub type Standing = section.Standing
