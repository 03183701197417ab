// Tunes an integer step detector on labeled wrist recordings.

pub module

import ./detector
import ./recording
import ./report
import ./split

pub type Sample = detector.Sample
pub type Detector = detector.Detector
pub type Settings = detector.Settings
pub type Fraction = detector.Fraction
pub type MilliG = detector.MilliG
pub type Gap = detector.Gap
pub type RunLength = detector.RunLength

pub type Recording = recording.Recording
pub type Activity = recording.Activity
pub type RecordingError = recording.RecordingError

pub type Split = split.Split
pub type Percent = split.Percent
pub type SplitError = split.SplitError

pub type Report = report.Report
pub type Tally = report.Tally
pub type Stretch = report.Stretch
pub type MistakeKind = report.MistakeKind
