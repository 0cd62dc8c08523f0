# punchstrip

Turns melodies, typed as one row for each note, into punch strips for a music box.
