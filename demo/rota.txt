# Ann builds the rota from two names. When Ada withdraws, it loses hers and keeps Bob's.
ann: begin
ann: set ada/name "Ada Quill"
ann: set bob/name "Bob Marsh"
ann: compose desk/rota "Mon: {ada/name}, Tue: {bob/name}"
ann: commit

erase ada
trace desk/rota
