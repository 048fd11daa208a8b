# The Town Carillon

A tower of undamped bells to play in a browser, written in Stet. SPEC.md has the brief.
