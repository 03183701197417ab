# steptune

A Stet package that tunes an integer step detector on labeled wrist recordings.
