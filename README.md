# Bids on Windy Neighbors

An HTTP service that awards offshore wind plots from sealed bids, whose values fall when another
farm is built upwind.
