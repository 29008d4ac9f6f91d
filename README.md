# Workplace Training Gaps

An HTTP service on Postgres that works out each employee's required training, finds who is lacking,
and proposes places in upcoming classes.
