# Gene Model Checker

An HTTP service on Postgres that checks the reading frames of gene models. SPEC.md describes it.
