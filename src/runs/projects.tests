// Generated trees of projects, for the tests that give a run several folders.
import io
import system
import ../trees { link, put }

pub table Project | folder: Str {
  hidden          | ".live"
  older           | "2019"
  newer           | "2020"
  live            | "live"
}

// Each project is in `top` if it's given, and otherwise outside it. Returns the names of each file.
pub fn put_in_projects(
  top: Str,
  given: [Project],
  files: [(Project, Project?)],
) -> List<List<Text>> {
  folders = Map.of(Project.all, project => {
    (project, "{top}{if given.has(project) { "" } else { "-outside" }}/{project.folder}")
  })

  for _, folder in folders { io.make_folders(system.any_path(folder)) }
  var names = List<List<Text>>()
  for index, (home, other) in files {
    names.push(["{folders[home]}/{index}"])
    put(names[index][0], "same")
    if other is some(project) {
      names[index].push("{folders[project]}/{index}b")
      link(names[index][0], names[index][1])
    }
  }

  names
}
