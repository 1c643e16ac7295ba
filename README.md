# Home offers and backups

An HTTP service that takes offers on a listed home. SPEC.md describes it.
