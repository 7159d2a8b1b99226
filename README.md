# Maintenance Domain Lab

A lab for Ethernet connectivity fault management. SPEC.md says what it's to do.
