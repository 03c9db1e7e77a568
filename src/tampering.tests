// Helpers that write or change a store's files behind its back.
import server/scenarios { remove_file, write_file }
import ./disk { Layout, log_path }
import ./scenes { run, with_empty_store, with_machine }

pub const ada_entry = "ac43033d\t"
  + `{"commit":{"moment":1,"versions":[{"field":"ada/name","content":{"value":"Ada Quill"}}]}}`

pub const bob_entry = "1cedf86b\t"
  + `{"commit":{"moment":2,"versions":[{"field":"bob/name","content":{"value":"Bob Marsh"}}]}}`

pub const ada_snapshot = "moment 1\n  ada/name = \"Ada Quill\"\n"
pub const bob_snapshot = "moment 2\n  ada/name = \"Ada Quill\"\n  bob/name = \"Bob Marsh\"\n"
pub const add_cy = "s: begin\ns: set cy/name \"Cy Dunn\"\ns: commit\n"

// The checkpoint counts the first `counted` of these files.
pub fn with_log(layout: Layout, counted: Int, texts: [Text], scene: fn()) {
  with_machine(() => {
    checkpoint = "\{\"files\":{counted},\"receipts\":[],\"moment\":{counted - 1}}"
    write_file(
      disk.settings_path,
      "\{\"file_bytes\":{layout.file_bytes},\"checkpoint\":{checkpoint}}",
    )
    for index, text in texts { write_file(log_path(index), text) }
    scene()
  })
}

// Runs a scene on a store in which each of five commits has a value of Ada's, Bob's and Cy's.
pub fn with_notes(layout: Layout, scene: fn()) {
  var script = ""
  for moment in 1..=5 {
    sets = ["ada", "bob", "cy"].map(person => "ann: set {person}/note \"{person}'s {moment}\"\n")
    script += "ann: begin\n{sets.join("")}ann: commit\n"
  }

  with_empty_store(layout, () => {
    expect run(script).exit_code == 0
    scene()
  })
}

pub type Change =
  | copy_to_next
  | copy_to_backup
  | put_back
  | add_old_lines
  | drop_a_line
  | retype
  | remove

// The backups are from before an erasure that changed every file.
pub fn tamper(change: Change, file: u8, backups: [Text]) {
  texts = disk.log_texts()
  index = Int(file) % texts.size
  (path, text, backup) = (log_path(index), texts[index], backups[index % backups.size])
  match change {
    :copy_to_next => write_file(log_path(texts.size), backup)
    :copy_to_backup => write_file("db/backup", backup)
    :put_back => write_file(path, backup)
    :add_old_lines => write_file(path, text + backup)
    :drop_a_line => write_file(path, text.cut('\n').1 else "")
    :retype => write_file(path, text.replace("e", "E"))
    :remove => remove_file(path)
  }
}
