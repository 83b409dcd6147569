# Dig Out the Order

An HTTP service on Postgres that knows which boxes are inside, under and behind others in a seller's garage, and plans how to reach the day's orders.
