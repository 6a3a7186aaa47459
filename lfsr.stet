// Turns the scrambled states of feedback shift-register counters into elapsed ticks.

pub module
