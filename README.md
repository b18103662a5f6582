# The Family Tamale List

An HTTP service on Postgres that keeps one shopping list for a family's batches of tamales.
