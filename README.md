# lunch-tally

Builds a kitchen's prep sheet from a mailbox of emailed lunch orders. SPEC.md describes it.
