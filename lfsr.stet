// Turns the scrambled states of feedback shift-register counters into elapsed ticks.

pub module

import ./src/pattern

pub type Pattern = pattern.Pattern
pub type Width = pattern.Width
pub type Form = pattern.Form
pub type Shift = pattern.Shift
