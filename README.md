# lfsr
A Stet package that turns the scrambled states of feedback shift-register counters into elapsed ticks.
