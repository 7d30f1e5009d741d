# Reservoir Drought Stage Report

An HTTP service on Postgres that recommends a drought stage for each supply zone. SPEC.md describes it.
