# restarts

A bytecode machine with conditions and restarts. SPEC.md says what it's for.
