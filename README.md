# saferules

A Stet package that derives the checks a client can run from rules that also mention private fields.
