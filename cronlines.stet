// Converts a recurring schedule into cron lines that fire at exactly its times, or explains why
// none can.

pub module
