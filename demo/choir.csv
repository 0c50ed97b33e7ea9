name,section,address
Ann,alto,+447700900001
Bea,alto,+447700900002
Cal,tenor,+447700900003
Dov,bass,+447700900004
