// The small store that most scenes start from, and what erasing Ada from it should give.
import server/scenarios { count_files_containing }
import ./disk { Layout }
import ./scenes { run, with_empty_store }

pub const intake_script = """
  ann: begin
  ann: set ada/application.email "ada@example.org"
  ann: set bob/application.email "bob@example.org"
  ann: commit
  ann: begin
  ann: copy ada/application.email to desk/badge.email
  ann: commit
  ann: begin
  ann: set bob/application.phone "555-0199"
  ann: commit
  ann: begin
  ann: set ada/application.email "lovelace@example.org"
  ann: copy desk/badge.email to bob/referee.email
  ann: commit
  """

// Runs a scene on a store that has the intake's four commits, by default each in a file of its own.
pub fn with_intake(layout: Layout = :one_entry_each, scene: fn()) {
  with_empty_store(layout, () => {
    expect run(intake_script).exit_code == 0
    scene()
  })
}

pub const later_commit = """
  ann: begin
  ann: set cy/application.email "cy@example.org"
  ann: delete bob/application.phone
  ann: commit
  """

pub const every_moment = "show at 1\nshow at 2\nshow at 3\nshow at 4"

pub const ada_receipt =
  "receipt 1: erased ada: 4 versions (2 copies), 3 log entries, 3 files, 0 transactions stopped\n"

pub const may_have_begun =
  "; the erasure of ada may have begun, and isn't confirmed, so ask for it again\n"

pub fn files_with_ada() -> Int {
  count_files_containing("ada@example.org") + count_files_containing("lovelace@example.org")
}

// What a listing should look like once Ada is erased.
pub fn blanked(listing: Str) -> Text {
  listing.replace(`"ada@example.org"`, "[erased]").replace(`"lovelace@example.org"`, "[erased]")
}

test "each layout puts the intake in other files" with scenarios {
  layout = each(Layout.all)
  with_intake(layout, () => {
    expect disk.commit_files() == match layout {
      :one_entry_each => [1, 2, 3, 4]
      :about_two_each => [1, 1, 2, 2]
      :several_each => [1, 1, 1, 2]
      :one_file => [1, 1, 1, 1]
    }
  })
}
