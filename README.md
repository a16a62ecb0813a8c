# Screen Reclaim Queue

An HTTP service on Postgres that tracks a print shop's mesh screens. SPEC.md says what it's for.
