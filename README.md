# Shared Assumption Sets

An HTTP service, on Postgres, that edits a shared rate table for only the chosen studies, and copies as few linked records as it can.
