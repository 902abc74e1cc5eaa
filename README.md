# Courier Applications Combined

An HTTP service on Postgres that unites a courier's applications from different sign-up centers, and
decides which completed checks still count after details change.
