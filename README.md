# avoid

Encodes any data as a stream of symbols that never contains a sequence that you forbid.
