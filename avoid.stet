// Encodes any data as a stream of symbols that never contains a forbidden sequence.

pub module
