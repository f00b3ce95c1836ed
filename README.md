# Meeting Room Finder

An HTTP service on Postgres that finds a time and rooms for a meeting across several buildings, and
makes up for missing fixtures with portable equipment.
