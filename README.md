# Slot reconciler

An HTTP service on Postgres that plans the fewest feeder moves to take a placement machine from the layout that it reports to the one that its next job needs.
