# midstream

Moves branching email courses, and their readers, to straight sequences.
