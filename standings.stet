// A collection that's looked up by member and ordered by score.

pub module
