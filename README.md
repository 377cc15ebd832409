# sensorvote

A Stet package that fuses readings from several sensors of one quantity into one trustworthy value.
