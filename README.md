# cronlines
Converts a typed recurring schedule into a small set of cron lines that fire at exactly those times, or explains why none can.
