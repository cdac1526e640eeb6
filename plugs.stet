// Plans the cement plugs that seal an abandoned well, from a caliper log of its diameter.
