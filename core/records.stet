// A number of records, and what it was rounded from.
pub data Records { count: Int, unrounded: F64 }
