# Fish Nobody Can Count

An HTTP service, on Postgres, that estimates the fish in a trout farm's pens. SPEC.md describes it.
