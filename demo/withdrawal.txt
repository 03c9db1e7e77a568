# Two candidates apply. Ann copies Ada's name to the desk's badge list.
ann: begin
ann: set ada/application.name "Ada Quill"
ann: set bob/application.name "Bob Marsh"
ann: commit
ann: begin
ann: copy ada/application.name to desk/badge.monday
ann: copy bob/application.name to desk/badge.tuesday
ann: commit

# Ben is still copying the badge to the rota when Ada withdraws.
ben: begin
ben: copy desk/badge.monday to desk/rota.monday
erase ada
ben: commit

show at 1
show
trace desk/badge.monday
