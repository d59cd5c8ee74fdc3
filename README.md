# Manuals From Shared Modules

An HTTP service on Postgres that assembles machine manuals from nested, conditional text modules.
